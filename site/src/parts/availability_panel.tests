import test_tabs { BrowserTab }
import ../browsing { choose, open_center, open_with, question, refusals, saved_roster, texts }
import ../rules/helpers { absence, enrollment_id, light, march, noise, small_lab }

with test_tabs

fn mark(tab: BrowserTab, days: [Str]) {
  tab.click("Edit weekdays")
  for day in days { tab.click(day) }
  tab.click("Save")
}

fn add_absence(tab: BrowserTab, first: Str, last: Str, reason: Str = "") {
  tab.click("Add time away")
  for (field, text) in [("First night", first), ("Last night", last), ("Reason", reason)] {
    tab.type(field, text)
  }

  tab.click("Add")
}

test "weekdays and time away move the suggestion in every study, and can be undone" {
  tab = open_with(small_lab(), "/volunteers/V-1?study={each(1, 2)}")
  expect texts(tab, ".availability p") == ["Any day of the week."]
  mark(tab, ["Monday", "Tuesday", "Wednesday", "Thursday"])
  add_absence(tab, "2027-03-05", "2027-03-12", reason: "Exams")
  expect texts(tab, ".availability p") == ["Can't come on Mon, Tue, Wed, Thu."]
  expect texts(tab, ".ranges li") == ["Mar 5 to Mar 12 Away · Exams"]
  expect texts(tab, ".next-night button") == ["Book Fri, Mar 19"]
  tab.click("Remove Mar 5 to Mar 12")
  expect texts(tab, ".next-night button") == ["Book Fri, Mar 5"]
  for _ in 0..3 { tab.press("ctrl+z") }
  expect saved_roster(tab) == small_lab()
}

test "a change says how many bookings it flags, in all their studies" {
  var roster = small_lab()
  roster.book(enrollment_id(light, 1), march(2), march(1))
  roster.book(enrollment_id(noise, 1), march(9), march(1))
  roster.book(enrollment_id(light, 2), march(2), march(1))
  tab = open_with(roster, "/volunteers/V-1")
  if each(false, true) {
    mark(tab, ["Tuesday"])
  } else {
    add_absence(tab, "2027-03-02", "2027-03-09")
  }

  expect question(tab) == "This will flag 2 bookings." and saved_roster(tab) == roster
  tab.click("Make the change")
  expect saved_roster(tab).enrollments == roster.enrollments
  expect texts(tab, ".next-night button") == ["Book Mon, Mar 1", "Cancel booking"]
  tab.click("Tonight")
  expect texts(tab, ".to-rebook a") == ["V-1", "V-1"]
}

test "a new volunteer doesn't get the availability of one who had their code" {
  var roster = small_lab()
  roster.add_absence("V-1", absence(1, 20))
  tab = open_with(roster, "/volunteers/V-1")
  mark(tab, ["Monday", "Tuesday", "Wednesday", "Thursday", "Friday"])
  choose(tab, "More for this volunteer", "Remove volunteer")
  tab.click("Remove")
  tab.click("New volunteer")
  tab.type("Code", "V-1")
  tab.click("Add volunteer")
  choose(tab, "Join a study", "Light 4 open places")
  expect texts(tab, ".next-night button") == ["Book Mon, Mar 1"]
}

test "someone who isn't in a study can be away too, for 1 to 366 nights" {
  tab = open_center("/volunteers/V-7")
  add_absence(tab, "2027-03-01", "2028-03-01")
  expect refusals(tab) == ["A range can cover up to 366 nights."]
  tab.type("Last night", "2027-03-01")
  tab.click("Add")
  expect texts(tab, ".ranges li") == ["Mar 1 Away"]
}
