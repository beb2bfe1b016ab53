// A change to beds or availability can leave bookings that no longer fit, and the coordinator is
// told how many first.
import time { Date }
import ./diary
import ./question { Answers, Question }
import ./refusal { Refusal }
import ./rest
import ./roster { EnrollmentId, Roster }

spec fn is_flagged(roster: Roster, id: EnrollmentId, today: Date) -> Bool {
  roster.enrollments.get(id)?.booking is some(date)
    and date >= today
    and not rest.is_allowed(roster, id, date, today)
}

// Makes a change to the roster, unless it would flag a booking that hasn't been accepted.
pub fn apply(
  edit roster: Roster,
  today: Date,
  answers: Answers,
  make_change: pure fn(edit Roster) fails Refusal,
) fails Refusal | Question {
  claim every id, _ in roster.enrollments {
    if is_flagged(roster, id, today) {
      answers.accepted_flags.has(id) or is_flagged(old roster, id, today)
    }
  }

  claim if fails { identical(roster, old roster) }

  var after = copy roster
  make_change(edit after)
  ids = newly_flagged(roster, after, today)
  if ids.any(id => not answers.accepted_flags.has(id)) { fail Question.would_flag(ids) }
  roster = after
}

fn newly_flagged(before: Roster, after: Roster, today: Date) -> List<EnrollmentId> {
  claim every id: EnrollmentId {
    result.has(id) == (is_flagged(after, id, today) and not is_flagged(before, id, today))
  }

  after.enrollments.keys()
    .filter(id => has_flag(after, id, today) and not has_flag(before, id, today))
}

fn has_flag(roster: Roster, id: EnrollmentId, today: Date) -> Bool {
  claim result == is_flagged(roster, id, today)

  diary.standing(roster, id, today) is :flagged(_, _)
}
