// The changes that more than one screen offers. Each says what came of it, in a toast.
import widgets/toasts
import ./register
import ./rules/roster { EnrollmentId, Refusal, Roster }
import ./wording

pub fn complain(refusal: Refusal) {
  toasts.show(wording.explain(register.roster, refusal), kind: :error)
}

// Makes a change, and says `done` if that worked or why not if it didn't.
pub fn attempt(done: Str, make_change: pure fn(edit Roster) fails Refusal) -> ignorable Bool {
  register.change(make_change) catch refusal {
    complain(refusal)
    return false
  }

  toasts.show(done, kind: :success)
  true
}

// With `is_new`, the volunteer is added to the register first. A refusal is left to the caller,
// which may have a form to show it in.
pub fn enroll(id: EnrollmentId, is_new: Bool = false) {
  // Any number of tied orders, up to 16, divides this, so each is as likely as the others.
  draw = Random.below(720_720)
  order = register.change(it => {
    if is_new { it.add_volunteer(id.code, "") }
    it.enroll(id, draw)
  })

  title = wording.title_of(register.roster, id.study)
  toasts.show("{id.code} has order {order + 1} in {title}.", kind: :success)
}

pub fn move(id: EnrollmentId, order: Size) {
  attempt("{id.code} moved to order {order + 1}.", it => it.move(id, order))
}
