// The dialog in which a volunteer is added, or their note is edited.
import unicode
import ../commands
import ../register
import ../rules/volunteer { Code }
import ../wording
import ./form { Form, Mistake }

// With no `code`, it adds a new volunteer.
pub view VolunteerForm(code: Code? = none, on.close) {
  var typed: Text = if code is some(known) { known } else { register.next_code }
  var seen: Text = if code is some(known) {
    register.roster.volunteers.get(known) else ""
  } else {
    ""
  }

  var note = @seen

  live heading = if code is some(known) { "Note on {known}" } else { "New volunteer" }

  fn save() {
    chosen = volunteer.read_code(@typed) else fail Mistake.wrong(wording.code_rule)
    if code is none {
      await commands.add_volunteer(chosen, unicode.trim(@note))
    } else {
      await commands.set_note(chosen, @seen, unicode.trim(@note))
    }
  }

  <Form
    name={@heading}
    button={if code is none { "Add volunteer" } else { "Save" }}
    save={save}
    on.close={on.close()}
  >
    if code is none {
      <label>"Code" <input autocomplete="off" value={edit @typed}/></label>
    }
    <label>
      "Note"
      <input
        aria-label="Note"
        autocomplete="off"
        placeholder="Prefers weekends"
        value={edit @note}
      />
      <small>"Leave out names, and anything else that would identify them."</small>
    </label>
  </Form>
}
