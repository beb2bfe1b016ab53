// The dialog in which a volunteer is added, or their note is edited.
import router
import unicode
import ../asking
import ../register
import ../rules/volunteer { Code }
import ../wording
import ./form { Form, Mistake }

// With no `code`, it adds a new volunteer.
pub view VolunteerForm(code: Code? = none, on.close) {
  var typed: Text = if code is some(known) { known } else { register.next_code }
  var seen: Text = if code is some(known) {
    register.roster.volunteers.get(known) else ""
  } else {
    ""
  }

  var note = @seen

  live heading = if code is some(known) { "Note on {known}" } else { "New volunteer" }

  fn save() {
    chosen = volunteer.read_code(@typed) else fail Mistake.wrong(wording.code_rule)
    words = unicode.trim(@note)
    if code is none {
      await asking.save("{chosen} was added.", (it, _, _) => it.add_volunteer(chosen, words))
      router.push("/volunteers/{chosen}")
    } else {
      before = copy @seen
      await asking.save(
        "{chosen}'s note was edited.",
        (it, _, _) => it.set_note(chosen, before, words),
      )
    }
  }

  <Form
    name={@heading}
    button={if code is none { "Add volunteer" } else { "Save" }}
    save={save}
    on.close={on.close()}
  >
    if code is none {
      <label>"Code" <input autocomplete="off" value={edit @typed}/></label>
    }
    <label>
      "Note"
      <input
        aria-label="Note"
        autocomplete="off"
        placeholder="Prefers weekends"
        value={edit @note}
      />
      <small>"Leave out names, and anything else that would identify them."</small>
    </label>
  </Form>
}
