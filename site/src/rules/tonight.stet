// A booking for today may already have begun, and only the coordinator can say.
import time { Date }
import ./changes
import ./roster { EnrollmentId, Refusal, Roster }

// Makes any change to the roster. `not_begun` has those whose night is known not to have begun.
pub fn apply<R: Owned>(
  edit roster: Roster,
  today: Date,
  not_begun: [EnrollmentId],
  make_change: pure fn(edit Roster, Date) -> R fails Refusal,
) -> R fails Refusal {
  claim changes.keeps_tonight(old roster, roster, today, not_begun)

  make_change(edit roster, today)
}
