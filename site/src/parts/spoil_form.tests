import test_tabs { BrowserTab, css }
import ../browsing {
  alerts, choose, last_toast, mark_spoiled, open_center, open_with, record_night, saved_roster,
  texts,
}
import ../rules/helpers { completed_on, enrollment_id, february, light, march }

with test_tabs

fn light_steps(tab: BrowserTab) -> List<Text> { texts(tab, "[aria-label=Light] .steps li") }

test "a night that turns out to be spoiled takes a volunteer back out of the finished" {
  tab = open_center("/volunteers/V-2")
  mark_spoiled(tab, "Feb 13")
  expect tab.is_visible("Night 4 of 4: Blue")
  tab.visit("/studies/1")
  expect texts(tab, ".stats dd") == ["4 of 8", "4 of 32", "0", "2"]

  tab.visit("/volunteers/V-2")
  choose(tab, "More for Light", "Record a night")
  tab.click("Record night")
  expect last_toast(tab) == "V-2 has finished Light."
}

test "only the night that was spoiled is repeated" {
  tab = open_with(completed_on([10, 15, 20]), "/volunteers/V-1")
  mark_spoiled(tab, "Feb 10")
  expect light_steps(tab)
    == ["A Dark 1 spoiled Repeat next", "B Dim Done Feb 15", "D Blue Done Feb 20", "C Warm"]
  expect tab.is_visible("Night 1 of 4: Dark")
  record_night(tab, "2027-02-24")
  expect tab.is_visible("Night 4 of 4: Warm")
  record_night(tab, "2027-02-28")
  expect last_toast(tab) == "V-1 has finished Light."
  expect texts(tab, "tbody tr") == [
    "Feb 28, 2027 Light 4 C Warm Completed 3 nights",
    "Feb 24, 2027 Light 1 A Dark Completed Out of order 3 nights",
    "Feb 20, 2027 Light 3 D Blue Completed 4 nights",
    "Feb 15, 2027 Light 2 B Dim Completed 4 nights",
    "Feb 10, 2027 Light 1 A Dark Spoiled",
  ]
}

test "someone who had finished keeps their place, and repeats the earliest condition first" {
  tab = open_with(completed_on([5, 10, 15, 20]), "/volunteers/V-1")
  for day in ["Feb 15", "Feb 5"] { mark_spoiled(tab, day) }
  tab.visit("/studies/1")
  expect texts(tab, ".stats dd") == ["1 of 8", "2 of 32", "0", "2"]
  expect tab.count(css(".order:first-child .pip.done")) == 2
  expect tab.count(css(".pip.done:nth-child(even)")) == 2

  tab.visit("/volunteers/V-1")
  expect tab.is_visible("Night 1 of 4: Dark")
  record_night(tab, "2027-02-24")
  expect tab.is_visible("Night 3 of 4: Blue")
  record_night(tab, "2027-02-28")
  expect light_steps(tab) == [
    "A Dark 1 spoiled Done Feb 24 Out of order",
    "B Dim Done Feb 10",
    "D Blue 1 spoiled Done Feb 28 Out of order",
    "C Warm Done Feb 20",
  ]
}

test "a dropout's earlier night can be marked as spoiled" {
  var roster = completed_on([10, 15])
  roster.drop_out(enrollment_id(light, 1), march(1))
  tab = open_with(roster, "/volunteers/V-1")
  mark_spoiled(tab, "Feb 10")
  expect light_steps(tab) == ["A Dark 1 spoiled", "B Dim Done Feb 15", "D Blue", "C Warm"]
  expect tab.is_visible("Dropped out")
}

test "the form for spoiling says when a booking would get another condition" {
  var roster = completed_on([10, 15, 20])
  roster.book(enrollment_id(light, 1), march(5), march(1))
  tab = open_with(roster, "/volunteers/V-1")
  choose(tab, "More for Light", "Mark Feb 15 as spoiled")
  expect alerts(tab) == ["This changes the booking for Fri, Mar 5 to night 2: Dim."]
  tab.click(css("dialog button", text: "Mark as spoiled"))
  expect light_steps(tab)[1] == "B Dim 1 spoiled Booked Mar 5"

  // Dim comes before Blue, so the booking stays as it is.
  choose(tab, "More for Light", "Mark Feb 20 as spoiled")
  expect alerts(tab).is_empty()
}

test "an earlier night isn't marked as spoiled until a booking that has passed is settled" {
  var roster = completed_on([10, 15, 20])
  roster.book(enrollment_id(light, 1), february(28), february(25))
  tab = open_with(roster, "/volunteers/V-1")
  mark_spoiled(tab, "Feb 15")
  expect alerts(tab) == ["First say what came of the night booked for Sun, Feb 28."]
  expect saved_roster(tab) == roster
}
