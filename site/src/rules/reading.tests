// A saved register may have been edited by hand, so reading it tests the claims on its types.
import json
import ./enrollment { Enrollment, Outcome }
import ./helpers { absence, center, enrollment_id, february, lab_range, light, march, noise }
import ./roster { Roster }

// Says whether a roster can still be read once a piece of its saved text has been replaced.
fn reads_with(roster: Roster, piece: Str, replacement: Str) -> Bool {
  saved = json.encode(roster)
  expect saved.contains(piece) and json.try_decode<Roster>(saved) == roster
  json.try_decode<Roster>(saved.replace(piece, replacement)) is not none
}

test "a register isn't read if it has someone asleep in two studies on one date" {
  var roster = center()
  outcome = each(Outcome.completed, Outcome.spoiled)
  roster.record(enrollment_id(noise, 1), february(27), outcome, "", march(1))
  if each(false, true) { roster.drop_out(enrollment_id(light, 1), march(1)) }

  // V-1 slept in Light on February 20 and 24, and V-2 did on February 13.
  expect not reads_with(roster, "2027-02-27", "2027-02-20")
  expect not reads_with(roster, "2027-02-27", "2027-02-24")
  expect reads_with(roster, "2027-02-27", "2027-02-25")
  expect reads_with(roster, "2027-02-27", "2027-02-13")
}

test "a register isn't read if it has someone booked for two studies on one date" {
  var roster = center()
  roster.book(enrollment_id(light, 1), march(20), march(1))
  expect not reads_with(roster, "2027-03-20", "2027-03-10")

  // V-4 is booked for March 1.
  expect reads_with(roster, "2027-03-20", "2027-03-01")
}

test "a night that was recorded on the date of another study's booking is read back" {
  var roster = center()
  roster.record(enrollment_id(light, 1), march(10), :completed, "", march(10))
  expect json.try_decode<Roster>(json.encode(roster)) == roster
}

test "a register isn't read if a first night was spoiled under a later condition" {
  var roster = center()
  roster.record(enrollment_id(light, 4), march(1), :spoiled, "", march(1))
  step = each(1, 2, 3)
  expect not reads_with(roster, `"2027-03-01","step":0`, `"2027-03-01","step":` + "{step}")
}

test "a register isn't read if it breaks another of the roster's rules" {
  (piece, replacement) = each(
    // An enrollment is of nobody, or in no study.
    (`"V-6":"",`, ""),
    (`"study":2,"code":"V-6"`, `"study":3,"code":"V-6"`),
    // One volunteer is in a study twice.
    (`"study":1,"code":"V-5"`, `"study":1,"code":"V-4"`),
    // A new study would take an old one's number.
    (`"next_study_id":3`, `"next_study_id":2`),
    // A booking belongs to a dropout or to someone who has finished, or comes before a night.
    (`"has_dropped_out":true`, `"has_dropped_out":true,"booking":"2027-03-20"`),
    (`"order":1,"nights":[{`, `"order":1,"booking":"2027-03-20","nights":[{`),
    (`"order":0,"nights":[{`, `"order":0,"booking":"2027-02-24","nights":[{`),
  )
  expect not reads_with(center(), piece, replacement)
}

test "a register isn't read if it has beds or a range that the page would refuse" {
  var roster = center()
  roster.set_weekday_beds(roster.lab.weekdays, [17; 7])
  roster.add_bed_range(lab_range(5, 7, 23))
  (piece, replacement) = each(
    ("[17,", "[51,"),
    ("[17,", "["),
    (`"beds":23`, `"beds":-1`),
    ("2027-03-07", "2027-03-04"),
    ("2027-03-07", "2028-03-05"),
  )
  expect not reads_with(roster, piece, replacement)
  expect reads_with(roster, "2027-03-07", "2028-03-04")
}

test "a register isn't read if it says when someone can come who isn't in it" {
  var roster = center()
  roster.add_absence("V-7", absence(5, 7))
  expect not reads_with(roster, `,"V-7":""`, "")
}

const max_nights = 4

// A night's step and outcome.
type Try = (Int, Outcome)

// Adds every list of nights that recording and spoiling can lead to.
fn add_histories(edit found: Set<List<Try>>, enrollment: Enrollment) {
  found.add(enrollment.nights.map(night => (Int(night.step), night.outcome)))
  for at, night in enrollment.nights {
    if night.outcome == :spoiled { continue }
    var spoiled = copy enrollment
    spoiled.spoil(at, "")
    add_histories(edit found, spoiled)
  }

  if enrollment.nights.size == max_nights { return }
  for outcome in Outcome.all {
    var longer = copy enrollment
    longer.record(march(enrollment.nights.size + 1), outcome, "")
    add_histories(edit found, longer)
  }
}

// Adds `tries` and every longer list that starts with it, if they can be read.
fn add_readable(edit found: Set<List<Try>>, tries: List<Try>) {
  nights = List.filled_by(tries.size, at => {
    "\{\"date\":\"{march(at + 1)}\",\"step\":{tries[at].0},\"outcome\":\"{tries[at].1.name}\"\}"
  })

  if json.try_decode<Enrollment>("\{\"order\":0,\"nights\":[{nights.join(",")}]\}") is not none {
    found.add(tries)
  }

  if tries.size == max_nights { return }
  for step in 0..=max_nights {
    for outcome in Outcome.all { add_readable(edit found, tries + [(step, outcome)]) }
  }
}

test "a list of nights is read exactly when it could have come about" {
  var possible = Set<List<Try>>(), readable = Set<List<Try>>()
  add_histories(edit possible, Enrollment(0))
  add_readable(edit readable, [])
  expect readable == possible

  // Two nights were completed, and then both were marked as spoiled.
  expect readable.has([(0, Outcome.spoiled), (1, Outcome.spoiled)])
}

// This was saved when nights could only be marked as spoiled from the latest one back.
const earlier_roster: [u8] = embed "golden/earlier_roster.json"

test "a register that an earlier version saved reads as it did" {
  var roster = center()
  id = enrollment_id(light, 2)
  roster.spoil(id, february(13), "Lost file", march(1))
  roster.spoil(id, february(9), "", march(1))
  roster.record(id, february(20), :completed, "", march(1))
  expect json.try_decode<Roster>(earlier_roster.utf8_lossy()) == roster
  expect roster.enrollments[id].next_step() == 3
}
