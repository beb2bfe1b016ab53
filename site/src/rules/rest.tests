import ./diary
import ./enrollment { Outcome }
import ./helpers { enrollment_id, march, roster_with, study_of }

// V-1 is in a study with a short gap, and in one with a long gap.
fn with_short_and_long_gaps() -> (Roster, EnrollmentId, EnrollmentId) {
  var roster = roster_with(volunteers: 1)
  short = enrollment_id(roster.add_study(study_of(rest: 1)), 1)
  long = enrollment_id(roster.add_study(study_of(rest: 4, title: "Another")), 1)
  for id in [short, long] { _ = roster.enroll(id, 0) }
  (roster, short, long)
}

// Returns the allowed days from March 1 to 20, as they look on March 3.
fn allowed_days(roster: Roster, id: EnrollmentId) -> List<Int> {
  List.filled_by(20, at => at + 1).filter(day => obstacle(roster, id, march(day), march(3)) is none)
}

test "a gap counts the nights at home" {
  var (roster, short, _) = with_short_and_long_gaps()
  expect earliest(roster, short, march(3)) == march(3)
  roster.record(short, march(3), each(Outcome.completed, Outcome.spoiled), "", march(3))
  expect earliest(roster, short, march(3)) == march(5)
}

test "the longer of two studies' gaps applies, whichever night comes first" {
  var (roster, short, long) = with_short_and_long_gaps()
  (first, second) = each((short, long), (long, short))
  roster.record(first, march(2), :completed, "", march(3))
  expect earliest(roster, second, march(3)) == march(7)
}

test "a booking in another study is kept clear on both sides" {
  var (roster, short, long) = with_short_and_long_gaps()
  roster.book(long, march(10), march(3))
  expect allowed_days(roster, short) == [3, 4, 5, 15, 16, 17, 18, 19, 20]
  expect roster.book(short, march(6), march(3)) fails :too_close(Clash {
    is_booking: true,
    rest: 4,
    ..,
  })
}

test "a booking doesn't stand in the way of its own rebooking" {
  var (roster, _, long) = with_short_and_long_gaps()
  roster.book(long, march(10), march(3))
  roster.book(long, march(11), march(3))
  expect allowed_days(roster, long).size == 18
}

test "a study that was left still needs its rest" {
  var (roster, short, long) = with_short_and_long_gaps()
  roster.record(long, march(2), :completed, "", march(3))
  roster.drop_out(long, march(3))
  expect earliest(roster, short, march(3)) == march(7) and earliest(roster, long, march(3)) is none
}

test "a booking that has passed has to be settled before it's moved or dropped" {
  var (roster, short, long) = with_short_and_long_gaps()
  roster.book(long, march(2), march(1))
  expect roster.book(long, march(3), march(3)) fails :booking_unsettled(_)
  expect roster.drop_out(long, march(3)) fails :booking_unsettled(_)
  expect earliest(roster, short, march(3)) == march(7)
  roster.cancel_booking(long)
  expect earliest(roster, short, march(3)) == march(3)
}

test "a night that nobody booked puts a nearby booking in doubt" {
  var (roster, short, long) = with_short_and_long_gaps()
  roster.book(short, march(6), march(3))
  expect diary.standing(roster, short, march(3)) == :booked(march(6))
  roster.record(long, march(2), :completed, "", march(3))
  expect diary.standing(roster, short, march(3)) is :flagged(_, :too_close(found))
    and found.date == march(2)
}

test "a clock that's been put back doesn't offer a date before the last night" {
  var (roster, short, _) = with_short_and_long_gaps()
  roster.record(short, march(15), :completed, "", march(15))
  expect earliest(roster, short, march(3)) == march(17)
}

test "nothing is suggested past the end of the calendar" {
  var (roster, short, _) = with_short_and_long_gaps()
  last_day = Date { year: 9999, month: 12, day: 31 }
  roster.record(short, last_day, :completed, "", last_day)
  expect earliest(roster, short, last_day) is none
}
