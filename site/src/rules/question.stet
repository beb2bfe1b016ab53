// What only the coordinator can decide. A check fails with a Question, and lets the change through
// when it's tried again with the answer.
import time { Date }
import ./rest { Clash }
import ./roster { EnrollmentId }

pub type Question =
  // From tonight.stet: the change would upset a booking for tonight.
  | may_have_begun(EnrollmentId)
  // From flags.stet: these bookings would no longer fit.
  | would_flag(List<EnrollmentId>)
  // From recording.stet: the night of that date is too close to these others.
  | breaks_gaps(EnrollmentId, Date, List<Clash>)

// What the coordinator has said so far about one change.
pub data Answers {
  not_begun: List<EnrollmentId> = [],
  accepted_flags: List<EnrollmentId> = [],
  accepted_gaps: List<Clash> = [],
}

// Notes that the coordinator wants to go ahead. Tonight may have begun while they thought about a
// flag or a gap, so those answers take the place of all the earlier ones.
pub fn Answers.go_ahead(edit self, question: Question) {
  match question {
    :may_have_begun(id) => @not_begun.push(id)
    :would_flag(ids) => self = Answers { accepted_flags: ids }
    :breaks_gaps(_, _, gaps) => self = Answers { accepted_gaps: gaps }
  }
}
