// A booking for today may already have begun, and only the coordinator can say.
import time { Date }
import ./changes
import ./question { Answers, Question }
import ./roster { EnrollmentId, Roster }

// Makes any change to the roster, unless it would upset a night that may have begun.
pub fn apply<R: Owned, E>(
  edit roster: Roster,
  today: Date,
  answers: Answers,
  make_change: pure fn(edit Roster, Date, Answers) -> R fails E,
) -> R fails E | Question {
  claim changes.keeps_tonight(old roster, roster, today, answers.not_begun)
  claim if fails { identical(roster, old roster) }

  var after = copy roster
  made = make_change(edit after, today, answers)
  if first_upset(roster, after, today, answers.not_begun) is some(id) {
    fail Question.may_have_begun(id)
  }

  roster = after
  made
}

// Returns someone to ask about, if their booking for tonight is gone or has another condition.
fn first_upset(
  before: Roster,
  after: Roster,
  today: Date,
  not_begun: [EnrollmentId],
) -> EnrollmentId? {
  claim (result is none) == changes.keeps_tonight(before, after, today, not_begun)
  claim if result is some(id) {
    not not_begun.has(id) and not changes.keeps_tonight_for(before, after, id, today)
  }

  for id, was in before.enrollments {
    if was.booking != today or not_begun.has(id) { continue }
    now = after.enrollments.get(id) else return id
    step = was.next_step()
    is_booked = now.booking == today and now.next_step() == step
    is_recorded = now.nights.any(night => night.date == today and night.step == step)
    if now.order != was.order or not (is_booked or is_recorded) { return id }
  }

  none
}
