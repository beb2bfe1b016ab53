import test_tabs { BrowserTab, css, open_tab, wait }
import time { Date }
import ../browsing {
  alerts, choose, last_toast, mark_spoiled, open_before_midnight, open_center, open_with, question,
  record_night, refusals, saved_roster, start_recording, texts,
}
import ../rules/diary
import ../rules/enrollment { Outcome }
import ../rules/helpers {
  absence, booked_in_light, center, completed_on, enrollment_id, february, lab_range, light, march,
  noise, set_rest, with_pair_booked,
}
import ../rules/roster { Roster }

with test_tabs

test "a completed night fixes the order and moves on, once however often it's pressed" {
  tab = open_center("/volunteers/V-6")
  expect tab.count(css(".day.free")) == 0
  tab.double_click("Completed: V-6 on Feb 28")
  expect texts(tab, ".steps li") == ["B Traffic Done Feb 28", "A Quiet Next"]
  expect texts(tab, ".enrollment hgroup p") == ["Order 2, fixed · 5 nights of rest"]
  expect texts(tab, ".day.free .number")[0] == "6"
}

test "a spoiled night is repeated, after the same rest" {
  tab = open_center("/volunteers/V-6")
  tab.click("Spoiled: V-6 on Feb 28")
  tab.click("Record night")
  expect last_toast(tab) == "V-6's night of Feb 28 is recorded as spoiled."
  expect texts(tab, ".steps li") == ["B Traffic 1 spoiled Repeat next", "A Quiet"]
  expect texts(tab, ".day.free .number")[0] == "6"
}

test "a night that didn't happen needs no rest" {
  tab = open_center("/volunteers/V-6")
  tab.click("Didn't come: V-6 on Feb 28")
  expect texts(tab, ".steps li") == ["B Traffic Next", "A Quiet"]
  expect texts(tab, ".day.free .number")[0] == "Mar 1"
}

test "a night that's still to come has no outcome to give" {
  tab = open_center("/volunteers/V-1?study=2")
  expect texts(tab, ".next-night button") == ["Cancel booking"]
}

test "a form that's left half filled records nothing" {
  tab = open_center("/volunteers/V-6")
  tab.click("Spoiled: V-6 on Feb 28")
  tab.type("Note", "Fever")
  tab.press("escape")
  expect texts(tab, ".steps li") == ["B Traffic Booked Feb 28", "A Quiet"]
}

test "a night that broke a rest gap is recorded with a warning, and later dates count from it" {
  tab = open_center("/volunteers/V-1")
  start_recording(tab, "Light", "2027-02-27")
  expect alerts(tab).is_empty()
  tab.type("Evening of", "2027-02-26")
  expect alerts(tab)[0].starts_with("This breaks a rest gap")
  tab.click("Record night")
  tab.click(css("[role=tab]", text: "Noise"))
  expect texts(tab, ".day.free .number")[0] == "4"
}

test "a night that can't have happened is refused" {
  (date, problem) = each(
    ("2027-03-02", "That night hasn't come yet."),
    ("2027-02-22", "It has to be after their last night in this study."),
  )
  tab = open_center("/volunteers/V-1")
  record_night(tab, date)
  expect refusals(tab) == [problem]
}

test "the form says when it would replace a booking" {
  tab = open_center("/volunteers/V-6")
  start_recording(tab, "Noise", "2027-03-01")
  expect alerts(tab) == ["This takes the place of the booking for Sun, Feb 28."]
}

test "the form says when finishing would cancel a booking" {
  var roster = center()
  roster.record(enrollment_id(noise, 1), february(1), :completed, "", march(1))
  tab = open_with(roster, "/volunteers/V-1")
  start_recording(tab, "Noise", "2027-02-10")
  expect alerts(tab) == ["This finishes the study, and cancels the booking for Wed, Mar 10."]
}

test "the form says which condition a later booking would be for" {
  tab = open_center("/volunteers/V-6")
  start_recording(tab, "Noise", "2027-02-20")
  expect alerts(tab) == ["This changes the booking for Sun, Feb 28 to night 2: Quiet."]
}

test "the form warns exactly when it would cancel or alter the booking for another night" {
  set_time_limit(120s)
  var roster = center()
  id = enrollment_id(noise, 6)
  if each(false, true) { roster.record(id, february(1), :completed, "", march(1)) }
  (booked, date) = (each(february(28), march(1), march(10)), each(february(20), march(1)))
  roster.book(id, booked, february(20))
  booking = diary.nights_in(roster, id).last() else panic("it was just booked")

  tab = open_with(roster, "/volunteers/V-6")
  start_recording(tab, "Noise", "{date}")
  outcome = each("completed", "spoiled")
  tab.type("Outcome", outcome)
  was_warned = alerts(tab).any(it => it.contains("booking for"))
  tab.click("Record night")
  if booked == march(1) and date < booked and outcome == "completed" {
    tab.click("It hasn't begun")
  }

  expect was_warned == (date != booked and not diary.nights_in(saved_roster(tab), id).has(booking))
}

fn gap_warnings(tab: BrowserTab) -> List<Text> {
  opening = "This breaks a rest gap, so record it only if it really happened. "
  alerts(tab).filter_map(it => it.strip_prefix(opening).map(why => Text(why)))
}

test "the form warns of a night that's too close to the study's later booking" {
  (booked, is_too_close) = each((3, true), (4, false))
  var roster = completed_on([])
  roster.book(enrollment_id(light, 1), march(booked), march(1))
  tab = open_with(roster, "/volunteers/V-1")
  start_recording(tab, "Light", "2027-03-01")
  warning = "Needs 2 nights of rest from the night booked for Light on Wed, Mar 3."
  expect gap_warnings(tab) == if is_too_close { [warning] } else { [] }
  tab.click("Record night")
  tab.visit("/")
  expect tab.count(css(".to-rebook li")) == Int(is_too_close)
}

test "a night that's too close on both sides is warned of twice, unless it cancels the booking" {
  var roster = completed_on([10, 15, 27])
  roster.book(enrollment_id(light, 1), march(3), march(1))
  tab = open_with(roster, "/volunteers/V-1")
  start_recording(tab, "Light", "2027-03-01")
  before = "Needs 2 nights of rest from the night slept for Light on Sat, Feb 27."
  expect gap_warnings(tab) == [before]
  tab.type("Outcome", "spoiled")
  expect gap_warnings(tab)
    == [before, "Needs 2 nights of rest from the night booked for Light on Wed, Mar 3."]
}

test "a night that turns out to be spoiled takes a volunteer back out of the finished" {
  tab = open_center("/volunteers/V-2")
  mark_spoiled(tab, "Feb 13")
  expect tab.is_visible("Night 4 of 4: Blue")
  tab.visit("/studies/1")
  expect texts(tab, ".stats dd") == ["4 of 8", "4 of 32", "0", "2"]

  tab.visit("/volunteers/V-2")
  choose(tab, "More for Light", "Record a night")
  tab.click("Record night")
  expect last_toast(tab) == "V-2 has finished Light."
}

test "a night that wasn't booked is taken to be last night, and keeps its note" {
  tab = open_center("/volunteers/V-5")
  choose(tab, "More for Light", "Record a night")
  tab.type("Note", "Woke at five")
  tab.click("Record night")
  expect texts(tab, "tbody tr") == ["Feb 28, 2027 Light 1 A Dark Completed Woke at five"]
}

fn light_steps(tab: BrowserTab) -> List<Text> { texts(tab, "[aria-label=Light] .steps li") }

test "only the night that was spoiled is repeated" {
  tab = open_with(completed_on([10, 15, 20]), "/volunteers/V-1")
  mark_spoiled(tab, "Feb 10")
  expect light_steps(tab)
    == ["A Dark 1 spoiled Repeat next", "B Dim Done Feb 15", "D Blue Done Feb 20", "C Warm"]
  expect tab.is_visible("Night 1 of 4: Dark")
  record_night(tab, "2027-02-24")
  expect tab.is_visible("Night 4 of 4: Warm")
  record_night(tab, "2027-02-28")
  expect last_toast(tab) == "V-1 has finished Light."
  expect texts(tab, "tbody tr") == [
    "Feb 28, 2027 Light 4 C Warm Completed 3 nights",
    "Feb 24, 2027 Light 1 A Dark Completed Out of order 3 nights",
    "Feb 20, 2027 Light 3 D Blue Completed 4 nights",
    "Feb 15, 2027 Light 2 B Dim Completed 4 nights",
    "Feb 10, 2027 Light 1 A Dark Spoiled",
  ]
}

test "someone who had finished keeps their place, and repeats the earliest condition first" {
  tab = open_with(completed_on([5, 10, 15, 20]), "/volunteers/V-1")
  for day in ["Feb 15", "Feb 5"] { mark_spoiled(tab, day) }
  tab.visit("/studies/1")
  expect texts(tab, ".stats dd") == ["1 of 8", "2 of 32", "0", "2"]
  expect tab.count(css(".order:first-child .pip.done")) == 2
  expect tab.count(css(".pip.done:nth-child(even)")) == 2

  tab.visit("/volunteers/V-1")
  expect tab.is_visible("Night 1 of 4: Dark")
  record_night(tab, "2027-02-24")
  expect tab.is_visible("Night 3 of 4: Blue")
  record_night(tab, "2027-02-28")
  expect light_steps(tab) == [
    "A Dark 1 spoiled Done Feb 24 Out of order",
    "B Dim Done Feb 10",
    "D Blue 1 spoiled Done Feb 28 Out of order",
    "C Warm Done Feb 20",
  ]
}

test "a dropout's earlier night can be marked as spoiled" {
  var roster = completed_on([10, 15])
  roster.drop_out(enrollment_id(light, 1), march(1))
  tab = open_with(roster, "/volunteers/V-1")
  mark_spoiled(tab, "Feb 10")
  expect light_steps(tab) == ["A Dark 1 spoiled", "B Dim Done Feb 15", "D Blue", "C Warm"]
  expect tab.is_visible("Dropped out")
}

test "the form for spoiling says when a booking would get another condition" {
  var roster = completed_on([10, 15, 20])
  roster.book(enrollment_id(light, 1), march(5), march(1))
  tab = open_with(roster, "/volunteers/V-1")
  choose(tab, "More for Light", "Mark Feb 15 as spoiled")
  expect alerts(tab) == ["This changes the booking for Fri, Mar 5 to night 2: Dim."]
  tab.click(css("dialog button", text: "Mark as spoiled"))
  expect light_steps(tab)[1] == "B Dim 1 spoiled Booked Mar 5"

  // Dim comes before Blue, so the booking stays as it is.
  choose(tab, "More for Light", "Mark Feb 20 as spoiled")
  expect alerts(tab).is_empty()
}

test "an earlier night isn't marked as spoiled until a booking that has passed is settled" {
  var roster = completed_on([10, 15, 20])
  roster.book(enrollment_id(light, 1), february(28), february(25))
  tab = open_with(roster, "/volunteers/V-1")
  mark_spoiled(tab, "Feb 15")
  expect alerts(tab) == ["First say what came of the night booked for Sun, Feb 28."]
  expect saved_roster(tab) == roster
}

fn start_correcting(roster: Roster, date: Str) -> BrowserTab {
  tab = open_with(roster, "/volunteers/V-1")
  choose(tab, "More for Light", "Correct a night's date")
  tab.type("Evening of", date)
  tab
}

test "a night's date is corrected, and the allowed dates follow" {
  tab = start_correcting(completed_on([10, 18]), "2027-02-28")
  expect alerts(tab).is_empty()
  tab.click("Correct date")
  expect last_toast(tab) == "V-1's night of Feb 18 is now dated Feb 28."
  expect texts(tab, "tbody tr") == [
    "Feb 28, 2027 Light 2 B Dim Completed 17 nights Date corrected from Feb 18, 2027",
    "Feb 10, 2027 Light 1 A Dark Completed",
  ]
  expect tab.is_visible("Book Wed, Mar 3, the earliest for V-1 in Light")
  tab.click(css("[role=tab]", text: "Noise"))
  expect tab.is_visible("Book Sat, Mar 6, the earliest for V-1 in Noise")
  tab.click("Undo")
  expect tab.is_visible("Book Mon, Mar 1, the earliest for V-1 in Noise")
}

test "a correction that can't be right is refused, with the reason" {
  set_time_limit(120s)
  (date, problem) = each(
    ("2027-02-09", "It has to be after their previous night in this study, on Wed, Feb 10."),
    ("2027-02-10", "It has to be after their previous night in this study, on Wed, Feb 10."),
    ("2027-02-18", "That's the date that it has now."),
    ("2027-02-24", "They already have that night on record for Noise."),
    ("2027-03-01", "It has to be before their next night in this study, on Mon, Mar 1."),
    ("2027-03-02", "That night hasn't come yet."),
  )
  var roster = completed_on([10, 18])
  roster.book(enrollment_id(light, 1), march(1), march(1))
  roster.record(enrollment_id(noise, 1), february(24), :completed, "", march(1))
  tab = start_correcting(roster, date)
  expect alerts(tab).is_empty()
  tab.click("Correct date")
  expect alerts(tab) == [problem] and saved_roster(tab) == roster
}

test "a correction is warned of exactly when it breaks a gap, and is then taken" {
  var roster = completed_on([10, 18])
  roster.book(enrollment_id(light, 1), march(2), march(1))
  tab = start_correcting(roster, "2027-02-11")
  expect alerts(tab) == [
    "This breaks a rest gap, so record it only if it really happened. Needs 2 nights of rest from the night slept for Light on Wed, Feb 10.",
  ]

  // The night's own old date doesn't count, and the booking does.
  for (day, warnings) in [(12, 1), (13, 0), (17, 0), (27, 0), (28, 1)] {
    tab.type("Evening of", "{february(day)}")
    expect tab.count(css("dialog .alert.warning")) == warnings
  }

  tab.click("Correct date")
  expect texts(tab, ".next-night .words span")[0]
    .starts_with("Booked for Tue, Mar 2, which is now too close.")
}

test "an earlier night can be picked to correct, and keeps the note that it had" {
  var roster = completed_on([10, 18])
  roster.spoil(enrollment_id(light, 1), february(10), "Lost file", march(1))
  tab = start_correcting(roster, "2027-02-20")
  expect texts(tab, "dialog option")
    == ["Wed, Feb 10 · Dark, spoiled", "Thu, Feb 18 · Dim, completed"]
  tab.type("Night on record", "2027-02-10")
  expect tab.value("Evening of") == "2027-02-10"
  tab.type("Evening of", "2027-02-01")
  tab.click("Correct date")
  expect texts(tab, "tbody tr") == [
    "Feb 18, 2027 Light 2 B Dim Completed 16 nights",
    "Feb 1, 2027 Light 1 A Dark Spoiled Lost file; Date corrected from Feb 10, 2027",
  ]
}

// V-1 and V-2 fill March 1. The lab was shut on February 26, and V-3 was away on the 25th.
fn with_hindrances() -> Roster {
  var roster = with_pair_booked(1)
  roster.add_bed_range(lab_range(-2, -2, 0, "Repairs"))
  roster.add_absence("V-3", absence(-3, -3, "Exams"))
  roster
}

test "a night is recorded on or corrected to a date that's closed, full or missed, with a warning" {
  set_time_limit(120s)
  (date, why) = each(
    (february(24), ""),
    (february(25), "They can't come, since they're away (Exams)."),
    (february(26), "The lab is closed (Repairs)."),
    (march(1), "The lab is full, with 2 of 2 beds taken."),
  )
  var roster = with_hindrances()
  (id, is_correction) = (enrollment_id(light, 3), each(false, true))
  if is_correction { roster.record(id, february(10), :completed, "", march(1)) }
  tab = open_with(roster, "/volunteers/V-3")
  choose(
    tab,
    "More for Light",
    if is_correction { "Correct a night's date" } else { "Record a night" },
  )
  tab.type("Evening of", "{date}")
  warning = "{why} Record it only if it really happened."
  expect alerts(tab) == if why.is_empty() { [] } else { [warning] }
  tab.click(if is_correction { "Correct date" } else { "Record night" })
  expect saved_roster(tab).enrollments[id].nights.map(night => night.date) == [date]
}

test "settling a booking on a closed night warns of nothing, and recording another there does" {
  var roster = with_pair_booked(1)
  roster.add_bed_range(lab_range(-2, 2, 0, "Repairs"))
  tab = open_with(roster, "/volunteers/V-1")
  tab.click("Spoiled: V-1 on Mar 1")
  expect alerts(tab).is_empty()
  tab.click("Record night")
  expect last_toast(tab) == "V-1's night of Mar 1 is recorded as spoiled."

  tab.visit("/volunteers/V-3")
  start_recording(tab, "Light", "2027-03-01")
  expect alerts(tab) == ["The lab is closed (Repairs). Record it only if it really happened."]
  tab.click("Record night")
  expect last_toast(tab) == "V-3's night of Mar 1 is recorded as completed."
}

// V-1 was booked in Light for February 28, and slept in Noise on `day` of February.
fn after_noise(day: Int) -> Roster {
  var roster = booked_in_light(february(28))
  _ = roster.enroll(enrollment_id(noise, 1), 0)
  roster.record(enrollment_id(noise, 1), february(day), :completed, "", march(1))
  roster
}

fn light_nights(tab: BrowserTab) -> List<(Date, Outcome)> {
  saved_roster(tab).enrollments[enrollment_id(light, 1)].nights.map(it => (it.date, it.outcome))
}

fn gap_question(tab: BrowserTab) -> Text { texts(tab, "dialog.confirm p").join("") }

test "Completed warns of a broken rest gap, and records the night only if that's confirmed" {
  set_time_limit(120s)
  tab = open_with(after_noise(23), each("/", "/volunteers/V-1"))
  for is_escape in [false, true] {
    tab.click("Completed: V-1 on Feb 28")
    expect question(tab) == "Record V-1's night of Feb 28 in Light?"
    expect gap_question(tab)
      == "This breaks a rest gap, so record it only if it really happened. Needs 5 nights of rest from the night slept for Noise on Tue, Feb 23."
    if is_escape { tab.press("escape") } else { tab.click("Go back") }
    expect saved_roster(tab) == after_noise(23) and tab.is_disabled("Undo")
    expect texts(tab, ".toast") == []
  }

  choose(tab, "Completed: V-1 on Feb 28", "Record night")
  expect light_nights(tab) == [(february(28), :completed)]
}

test "Completed takes one click if the rest gap was just kept" {
  tab = open_with(after_noise(22), each("/", "/volunteers/V-1"))
  tab.click("Completed: V-1 on Feb 28")
  expect light_nights(tab) == [(february(28), :completed)] and tab.count(css("dialog")) == 0
}

test "Completed warns and then refuses, if the date is on record in another study" {
  var roster = booked_in_light(february(28))
  _ = roster.enroll(enrollment_id(noise, 1), 0)
  roster.record(enrollment_id(noise, 1), february(28), :spoiled, "", march(1))
  tab = open_with(roster, "/")
  tab.click("Completed: V-1 on Feb 28")
  expect question(tab) == "Record V-1's night of Feb 28 in Light?"
  tab.click("Record night")
  expect last_toast(tab) == "They already have that night on record for Noise."
  expect saved_roster(tab) == roster
}

test "tonight's booking has no Completed while it breaks a rest gap" {
  var roster = booked_in_light(march(1))
  _ = roster.enroll(enrollment_id(noise, 1), 0)
  roster.record(enrollment_id(noise, 1), february(27), :completed, "", march(1))
  tab = open_with(roster, "/volunteers/V-1?study=1")
  expect texts(tab, ".next-night button") == ["Book Fri, Mar 5", "Cancel booking"]
}

test "Completed warns exactly when the form would of a rest gap, and in the same words" {
  set_time_limit(120s)
  var roster = booked_in_light(february(28))
  other = enrollment_id(noise, 1)
  _ = roster.enroll(other, 0)
  (neighbor, day, is_too_close) = each(
    ("slept", february(22), false),
    ("slept", february(27), true),
    ("slept", march(1), true),
    ("spoiled", february(23), true),
    ("dropout", february(23), true),
    ("own", february(25), false),
    ("own", february(26), true),
    ("booked", february(27), true),
    ("booked", march(5), true),
    ("booked", march(6), false),
  )
  match neighbor {
    "own" => roster.record(enrollment_id(light, 1), day, :completed, "", march(1))
    "booked" => {
      for study in [light, noise] { set_rest(edit roster, study, 0) }
      roster.book(other, day, february(1))
      set_rest(edit roster, noise, 5)
    }
    else => roster.record(
      other,
      day,
      if neighbor == "spoiled" { :spoiled } else { :completed },
      "",
      march(1),
    )
  }

  if neighbor == "dropout" { roster.drop_out(other, march(1)) }
  tab = open_with(roster, "/volunteers/V-1")
  choose(tab, "More for Light", "Record a night")
  warnings = alerts(tab)
  expect warnings.size == Int(is_too_close)

  tab.visit(each("/", "/volunteers/V-1"))
  tab.click("Completed: V-1 on Feb 28")
  expect gap_question(tab) == warnings.join("") and (saved_roster(tab) == roster) == is_too_close
}

test "a night that's entered just after midnight is warned of too" {
  tab = open_before_midnight(completed_on([28]), "/volunteers/V-1")
  wait(10s)
  record_night(tab, "2027-03-02")
  expect light_nights(tab).size == 1
  expect gap_question(tab).ends_with("from the night slept for Light on Sun, Feb 28.")
  tab.click("Go back")
  expect tab.value("Evening of") == "2027-03-02" and refusals(tab) == []

  // The screen's date has caught up, so now the form gives the warning itself.
  expect gap_warnings(tab).size == 1
  tab.click("Record night")
  expect light_nights(tab).size == 2 and tab.count(css("dialog")) == 0
}

test "a gap that another tab brings about while a question is open is warned of too" {
  set_time_limit(120s)
  var roster = completed_on([10])
  roster.book(enrollment_id(light, 1), march(1), march(1))
  tab = open_with(roster, "/volunteers/V-1")
  record_night(tab, "2027-02-20")

  other = open_tab("/studies/1")
  other.click("Edit study")
  other.type("Rest gap", "10")
  other.click("Save")
  tab.click("It hasn't begun")
  expect light_nights(tab).size == 1
  expect gap_question(tab).ends_with("from the night booked for Light on Mon, Mar 1.")

  // The night may have begun while that question was open.
  tab.click(css("dialog.confirm button", text: "Record night"))
  expect question(tab) == "Has tonight begun for V-1 in Light?"
  tab.click("It hasn't begun")
  expect light_nights(tab).size == 2 and tab.count(css("dialog")) == 0
}
