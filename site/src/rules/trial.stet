// A form finds out what to warn of by trying its change, so that it can't disagree with the rules.
import ./refusal { Refusal }
import ./roster { Roster }

// Returns a copy of the roster as a change would leave it, or fails as the change would.
pub fn after(roster: Roster, make_change: pure fn(edit Roster) fails Refusal) -> Roster
    fails Refusal {
  var changed = copy roster
  make_change(edit changed)
  changed
}
