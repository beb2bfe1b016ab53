// A night that broke a rest gap can be recorded, but the coordinator is warned first.
import time { Date }
import ./changes
import ./enrollment { Outcome }
import ./question { Answers, Question }
import ./refusal { Refusal }
import ./rest { Clash }
import ./roster { EnrollmentId, Roster }
import ./trial

// Records a night, unless it would break a rest gap that the coordinator hasn't accepted.
pub fn apply(
  edit roster: Roster,
  id: EnrollmentId,
  date: Date,
  outcome: Outcome,
  note: Str,
  today: Date,
  answers: Answers,
) fails Refusal | Question {
  // With no warning, a night keeps its rest from every other, and from each booking that stands.
  claim if succeeds and answers.accepted_gaps.is_empty() {
    rest.keeps_every_gap(old roster, id, date)
  }

  claim if succeeds
      and answers.accepted_gaps.is_empty()
      and roster.enrollments[id].booking is some(booked) {
    booked.day_number() - date.day_number() > roster.studies[id.study].rest
  }

  // Only a gap that it would break holds a night up, and only until that's been warned of.
  claim succeeds
    == (changes.may_record(old roster, id, date, outcome, today)
      and broken_gaps(old roster, id, date, outcome, today)
        .all(gap => answers.accepted_gaps.has(gap)))
  claim if fails { identical(roster, old roster) }

  gaps = broken_gaps(roster, id, date, outcome, today)
  if gaps.any(gap => not answers.accepted_gaps.has(gap)) {
    fail Question.breaks_gaps(id, date, gaps)
  }

  roster.record(id, date, outcome, note, today)
}

// Returns what to warn of before a night is recorded: a night or another study's booking that's too
// close to it, and then this study's booking if that is.
pub fn broken_gaps(
  roster: Roster,
  id: EnrollmentId,
  date: Date,
  outcome: Outcome,
  today: Date,
) -> List<Clash> {
  claim if roster.enrollments.get(id)?.booking == date and date <= today {
    result.is_empty() == rest.keeps_every_gap(roster, id, date)
  }

  claim if changes.may_record(roster, id, date, outcome, today) {
    result.is_empty()
      == (rest.keeps_every_gap(roster, id, date)
        and if changes.booking_after_night(roster, id, date, outcome) is some(booked) {
          booked.day_number() - date.day_number() > roster.studies[id.study].rest
        })
  }

  var gaps = List<Clash>()
  if date > today or not roster.enrollments.has(id) { return gaps }
  if rest.clash(roster, id, date) is some(gap) { gaps.push(gap) }

  // A booking that the night would replace or cancel needs no rest from it.
  after = preview(roster, id, date, outcome, today) else return gaps
  if rest.clash_with_booking(after, id, date) is some(gap) { gaps.push(gap) }
  gaps
}

// Tries recording a night on a copy of the roster. Returns none if it would be refused.
pub fn preview(
  roster: Roster,
  id: EnrollmentId,
  date: Date,
  outcome: Outcome,
  today: Date,
) -> Roster? {
  trial.after(roster, it => it.record(id, date, outcome, "", today)) catch _ { return none }
}
