import test_tabs
import ../browsing { alerts, choose, last_toast, open_with, saved_roster, start_recording }
import ../rules/helpers {
  absence, enrollment_id, february, lab_range, light, march, with_pair_booked,
}
import ../rules/roster { Roster }

with test_tabs

// V-1 and V-2 fill March 1. The lab was shut on February 26, and V-3 was away on the 25th.
fn with_hindrances() -> Roster {
  var roster = with_pair_booked(1)
  roster.add_bed_range(lab_range(-2, -2, 0, "Repairs"))
  roster.add_absence("V-3", absence(-3, -3, "Exams"))
  roster
}

test "a night is recorded on or corrected to a date that's closed, full or missed, with a warning" {
  set_time_limit(120s)
  (date, why) = each(
    (february(24), ""),
    (february(25), "They can't come, since they're away (Exams)."),
    (february(26), "The lab is closed (Repairs)."),
    (march(1), "The lab is full, with 2 of 2 beds taken."),
  )
  var roster = with_hindrances()
  (id, is_correction) = (enrollment_id(light, 3), each(false, true))
  if is_correction { roster.record(id, february(10), :completed, "", march(1)) }
  tab = open_with(roster, "/volunteers/V-3")
  choose(
    tab,
    "More for Light",
    if is_correction { "Correct a night's date" } else { "Record a night" },
  )
  tab.type("Evening of", "{date}")
  warning = "{why} Record it only if it really happened."
  expect alerts(tab) == if why.is_empty() { [] } else { [warning] }
  tab.click(if is_correction { "Correct date" } else { "Record night" })
  expect saved_roster(tab).enrollments[id].nights.map(night => night.date) == [date]
}

test "settling a booking on a closed night warns of nothing, and recording another there does" {
  var roster = with_pair_booked(1)
  roster.add_bed_range(lab_range(-2, 2, 0, "Repairs"))
  tab = open_with(roster, "/volunteers/V-1")
  tab.click("Spoiled: V-1 on Mar 1")
  expect alerts(tab).is_empty()
  tab.click("Record night")
  expect last_toast(tab) == "V-1's night of Mar 1 is recorded as spoiled."

  tab.visit("/volunteers/V-3")
  start_recording(tab, "Light", "2027-03-01")
  expect alerts(tab) == ["The lab is closed (Repairs). Record it only if it really happened."]
  tab.click("Record night")
  expect last_toast(tab) == "V-3's night of Mar 1 is recorded as completed."
}
