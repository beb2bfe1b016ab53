import test_tabs { BrowserTab, css, open_tab, wait }
import ../browsing {
  alerts, choose, light_nights, open_before_midnight, open_center, open_with, question,
  question_detail, record_night, refusals, saved_roster, start_recording, texts,
}
import ../rules/diary
import ../rules/helpers { center, completed_on, enrollment_id, february, light, march, noise }

with test_tabs

test "a form that's left half filled records nothing" {
  tab = open_center("/volunteers/V-6")
  tab.click("Spoiled: V-6 on Feb 28")
  tab.type("Note", "Fever")
  tab.press("escape")
  expect texts(tab, ".steps li") == ["B Traffic Booked Feb 28", "A Quiet"]
}

test "a night that broke a rest gap is recorded with a warning, and later dates count from it" {
  tab = open_center("/volunteers/V-1")
  start_recording(tab, "Light", "2027-02-27")
  expect alerts(tab).is_empty()
  tab.type("Evening of", "2027-02-26")
  expect alerts(tab)[0].starts_with("This breaks a rest gap")
  tab.click("Record night")
  tab.click(css("[role=tab]", text: "Noise"))
  expect texts(tab, ".day.free .number")[0] == "4"
}

test "a night that can't have happened is refused" {
  (date, problem) = each(
    ("2027-03-02", "That night hasn't come yet."),
    ("2027-02-22", "It has to be after their last night in this study."),
  )
  tab = open_center("/volunteers/V-1")
  record_night(tab, date)
  expect refusals(tab) == [problem]
}

test "the form says when it would replace a booking" {
  tab = open_center("/volunteers/V-6")
  start_recording(tab, "Noise", "2027-03-01")
  expect alerts(tab) == ["This takes the place of the booking for Sun, Feb 28."]
}

test "the form says when finishing would cancel a booking" {
  var roster = center()
  roster.record(enrollment_id(noise, 1), february(1), :completed, "", march(1))
  tab = open_with(roster, "/volunteers/V-1")
  start_recording(tab, "Noise", "2027-02-10")
  expect alerts(tab) == ["This finishes the study, and cancels the booking for Wed, Mar 10."]
}

test "the form says which condition a later booking would be for" {
  tab = open_center("/volunteers/V-6")
  start_recording(tab, "Noise", "2027-02-20")
  expect alerts(tab) == ["This changes the booking for Sun, Feb 28 to night 2: Quiet."]
}

test "the form warns exactly when it would cancel or alter the booking for another night" {
  set_time_limit(120s)
  var roster = center()
  id = enrollment_id(noise, 6)
  if each(false, true) { roster.record(id, february(1), :completed, "", march(1)) }
  (booked, date) = (each(february(28), march(1), march(10)), each(february(20), march(1)))
  roster.book(id, booked, february(20))
  booking = diary.nights_in(roster, id).last() else panic("it was just booked")

  tab = open_with(roster, "/volunteers/V-6")
  start_recording(tab, "Noise", "{date}")
  outcome = each("completed", "spoiled")
  tab.type("Outcome", outcome)
  was_warned = alerts(tab).any(it => it.contains("booking for"))
  tab.click("Record night")
  if booked == march(1) and date < booked and outcome == "completed" {
    tab.click("It hasn't begun")
  }

  expect was_warned == (date != booked and not diary.nights_in(saved_roster(tab), id).has(booking))
}

fn gap_warnings(tab: BrowserTab) -> List<Text> {
  opening = "This breaks a rest gap, so record it only if it really happened. "
  alerts(tab).filter_map(it => it.strip_prefix(opening).map(why => Text(why)))
}

test "the form warns of a night that's too close to the study's later booking" {
  (booked, is_too_close) = each((3, true), (4, false))
  var roster = completed_on([])
  roster.book(enrollment_id(light, 1), march(booked), march(1))
  tab = open_with(roster, "/volunteers/V-1")
  start_recording(tab, "Light", "2027-03-01")
  warning = "Needs 2 nights of rest from the night booked for Light on Wed, Mar 3."
  expect gap_warnings(tab) == if is_too_close { [warning] } else { [] }
  tab.click("Record night")
  tab.visit("/")
  expect tab.count(css(".to-rebook li")) == Int(is_too_close)
}

test "a night that's too close on both sides is warned of twice, unless it cancels the booking" {
  var roster = completed_on([10, 15, 27])
  roster.book(enrollment_id(light, 1), march(3), march(1))
  tab = open_with(roster, "/volunteers/V-1")
  start_recording(tab, "Light", "2027-03-01")
  before = "Needs 2 nights of rest from the night slept for Light on Sat, Feb 27."
  expect gap_warnings(tab) == [before]
  tab.type("Outcome", "spoiled")
  expect gap_warnings(tab)
    == [before, "Needs 2 nights of rest from the night booked for Light on Wed, Mar 3."]
}

test "a night that wasn't booked is taken to be last night, and keeps its note" {
  tab = open_center("/volunteers/V-5")
  choose(tab, "More for Light", "Record a night")
  tab.type("Note", "Woke at five")
  tab.click("Record night")
  expect texts(tab, "tbody tr") == ["Feb 28, 2027 Light 1 A Dark Completed Woke at five"]
}

test "a night that's entered just after midnight is warned of too" {
  tab = open_before_midnight(completed_on([28]), "/volunteers/V-1")
  wait(10s)
  record_night(tab, "2027-03-02")
  expect light_nights(tab).size == 1
  expect question_detail(tab).ends_with("from the night slept for Light on Sun, Feb 28.")
  tab.click("Go back")
  expect tab.value("Evening of") == "2027-03-02" and refusals(tab) == []

  // The screen's date has caught up, so now the form gives the warning itself.
  expect gap_warnings(tab).size == 1
  tab.click("Record night")
  expect light_nights(tab).size == 2 and tab.count(css("dialog")) == 0
}

test "a gap that another tab brings about while a question is open is warned of too" {
  set_time_limit(120s)
  var roster = completed_on([10])
  roster.book(enrollment_id(light, 1), march(1), march(1))
  tab = open_with(roster, "/volunteers/V-1")
  record_night(tab, "2027-02-20")

  other = open_tab("/studies/1")
  other.click("Edit study")
  other.type("Rest gap", "10")
  other.click("Save")
  tab.click("It hasn't begun")
  expect light_nights(tab).size == 1
  expect question_detail(tab).ends_with("from the night booked for Light on Mon, Mar 1.")

  // The night may have begun while that question was open.
  tab.click(css("dialog.confirm button", text: "Record night"))
  expect question(tab) == "Has tonight begun for V-1 in Light?"
  tab.click("It hasn't begun")
  expect light_nights(tab).size == 2 and tab.count(css("dialog")) == 0
}
