import ./beds
import ./diary
import ./enrollment { Enrollment }
import ./helpers {
  absence, code_of, enrollment_id, february, full_light, full_light_booked, lab_range, light, march,
  noise,
}

fn in_light(number: Int) -> EnrollmentId { enrollment_id(light, number) }

fn plan_for(roster: Roster, leaver: Int, reserve: Int) -> Plan {
  Plan {
    leaver: in_light(leaver),
    reserve: code_of(reserve),
    is_new: not roster.volunteers.has(code_of(reserve)),
    place: place_of(roster, in_light(leaver), march(1)),
  }
}

fn replaced(roster: Roster, leaver: Int, reserve: Int) -> Roster {
  var after = copy roster
  apply(edit after, plan_for(roster, leaver, reserve), march(1)) catch refusal {
    expect after == roster
    fail refusal
  }

  after
}

test "a reserve takes over the order, the date and its bed, and none of the nights" {
  before = full_light_booked()
  expect place_of(before, in_light(2), march(1)) == Place { order: 1, date: march(3) }
  after = replaced(before, 2, 9)
  (leaver, reserve) = (after.enrollments[in_light(2)], after.enrollments[in_light(9)])
  expect leaver.has_dropped_out and leaver.booking is none
  expect leaver.nights.map(night => night.date) == [february(22)]
  expect reserve.order == 1 and reserve.nights.is_empty() and reserve.next_step() == 0
  for number in [3, 9] {
    expect diary.standing(after, in_light(number), march(1)) == :booked(march(3))
  }

  expect beds.taken(after, march(3)) == 2 and after.fill_counts(light) == [2, 2, 2, 2]
}

test "a new reserve is added, and waits if the leaver had no date" {
  after = replaced(full_light(), 4, 10)
  expect after.volunteers.get("V-10") == "" and after.enrollments[in_light(10)] == Enrollment(3)
  expect rest.earliest(after, in_light(10), march(1)) == march(1)
}

test "the leaver's other studies are untouched" {
  var roster = full_light_booked()
  other = enrollment_id(noise, 2)
  _ = roster.enroll(other, 0)
  roster.book(other, march(10), march(1))
  expect replaced(roster, 2, 9).enrollments[other] == roster.enrollments[other]
}

test "a tie between the least filled orders goes to the leaver's" {
  (members, leaver, order) = each((5, 5, 0), (6, 6, 1), (7, 7, 2), (2, 2, 1))
  expect replaced(full_light(members: members), leaver, 9).enrollments[in_light(9)].order == order
}

test "a newcomer isn't given the leaver's order while another is emptier" {
  var roster = full_light(members: 5)
  roster.drop_out(in_light(4), march(1))
  expect replaced(roster, 5, each(4, 9, 10)) fails :not_least_filled(0)
  expect replaced(roster, 2, 9).fill_counts(light) == [2, 1, 1, 0]
}

test "a reserve who's already in the study is refused, and so is the leaver" {
  expect replaced(full_light_booked(), 2, each(6, 2, 3)) fails :already_enrolled
}

test "a booking that has passed has to be settled first" {
  var roster = full_light()
  roster.book(in_light(3), february(26), february(20))
  expect replaced(roster, 3, 10) fails :booking_unsettled(_)
  roster.cancel_booking(in_light(3))
  expect replaced(roster, 3, 10).enrollments[in_light(10)] == Enrollment(2)
}

test "nobody replaces a volunteer who has finished, dropped out or never joined" {
  var roster = full_light()
  for day in [1, 4, 8, 11] {
    roster.record(in_light(7), february(day), :completed, "", march(1))
  }

  roster.drop_out(in_light(8), march(1))
  expect replaced(roster, 7, 10) fails :finished
  expect replaced(roster, each(8, 9), 10) fails :not_enrolled
}

// V-6 has left the second order, after completing these days of February.
fn with_dropout(days: [Int]) -> Roster {
  var roster = full_light_booked()
  for day in days {
    roster.record(in_light(6), february(day), :completed, "", march(1))
  }

  roster.drop_out(in_light(6), march(1))
  roster
}

test "a dropout who has slept comes back only to their own order, and their own nights" {
  roster = with_dropout([1, 4])
  expect replaced(roster, 3, 6) fails :order_fixed
  reserve = replaced(roster, 2, 6).enrollments[in_light(6)]
  expect reserve.nights.map(night => night.date) == [february(1), february(4)]
  expect not reserve.has_dropped_out and reserve.booking == march(3) and reserve.next_step() == 2
}

test "a dropout who hasn't slept is a newcomer, and one with no night left is no reserve" {
  expect replaced(with_dropout([]), 3, 6).enrollments[in_light(6)].order == 2
  expect replaced(with_dropout([1, 4, 8, 11]), 2, 6) fails :reserve_finished
}

test "a reserve's rest gaps hold, to the day" {
  var roster = full_light_booked()
  other = enrollment_id(noise, 9)
  _ = roster.enroll(other, 0)
  (day, is_rested) = each((-3, true), (-2, false), (8, false), (9, true))
  if day < 1 {
    roster.record(other, march(day), :spoiled, "", march(1))
  } else {
    roster.book(other, march(day), march(1))
  }

  if is_rested {
    expect replaced(roster, 2, 9).enrollments[in_light(9)].booking == march(3)
  } else {
    expect replaced(roster, 2, 9) fails :date_not_allowed(_, :too_close(_))
  }
}

test "it's the reserve who has to be able to come, and not the leaver" {
  var roster = full_light_booked()
  roster.add_absence("V-2", absence(3, 3))
  expect diary.standing(replaced(roster, 2, 9), in_light(9), march(1)) == :booked(march(3))
  roster.add_absence("V-9", absence(3, 3))
  expect replaced(roster, 2, 9) fails :date_not_allowed(_, :cannot_come("V-9", _))
}

test "a night that's closed or overfull isn't handed over, and nobody is added" {
  var roster = full_light_booked()
  roster.add_bed_range(lab_range(3, 3, 1))
  expect replaced(roster, 2, 10) fails :date_not_allowed(_, :full(_))
  roster.add_bed_range(lab_range(3, 3, 0))
  expect replaced(roster, 2, 10) fails :date_not_allowed(_, :closed(_))
}

test "a bed that the leaver has slept in for another study isn't free" {
  var roster = full_light()
  for number in [2, 3] { roster.book(in_light(number), march(1), march(1)) }
  _ = roster.enroll(enrollment_id(noise, 2), 0)
  roster.record(enrollment_id(noise, 2), march(1), :completed, "", march(1))
  expect replaced(roster, 2, 9) fails :date_not_allowed(_, :full(_))
}

test "a plan that no longer describes the roster changes nothing" {
  var roster = full_light_booked()
  change = each("date", "no date", "order", "added", "removed")
  plan = plan_for(roster, 3, if change == "added" { 10 } else { 9 })
  match change {
    "date" => roster.book(in_light(3), march(4), march(1))
    "no date" => roster.cancel_booking(in_light(3))
    "order" => {
      for number in [4, 8] { roster.drop_out(in_light(number), march(1)) }
      roster.move(in_light(3), 3, march(1))
    }
    "added" => roster.add_volunteer("V-10", "Someone else")
    else => roster.remove_volunteer("V-9", march(1))
  }

  before = copy roster
  expect apply(edit roster, plan, march(1)) fails :plan_outdated
  expect roster == before
}
