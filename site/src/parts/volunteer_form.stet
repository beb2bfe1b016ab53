// The dialog in which a volunteer is added, or their note is edited.
import router
import unicode
import widgets/dialog
import ../register
import ../rules/volunteer { Code }
import ../wording

// With no `code`, it adds a new volunteer.
pub view VolunteerForm(code: Code? = none, on.close) {
  var typed: Text = if code is some(known) { known } else { register.next_code }
  var seen: Text = if code is some(known) {
    register.roster.volunteers.get(known) else ""
  } else {
    ""
  }

  var note = @seen
  var problem: Text? = none

  live heading = if code is some(known) { "Note on {known}" } else { "New volunteer" }

  fn save() {
    chosen = volunteer.read_code(@typed) else {
      @problem = wording.code_rule
      return
    }

    store(chosen, unicode.trim(@note)) catch refusal {
      @problem = wording.explain(register.roster, refusal)
    }
  }

  fn store(chosen: Code, words: Text) {
    if code is none {
      register.change("{chosen} was added.", (it, _) => it.add_volunteer(chosen, words))
      router.push("/volunteers/{chosen}")
    } else {
      before = copy @seen
      register.change("{chosen}'s note was edited.", (it, _) => it.set_note(chosen, before, words))
    }

    on.close()
  }

  <dialog.AlertDialog aria-label={@heading} on.close={on.close()}>
    <form on.submit={save()}>
      <h2>{@heading}</h2>
      if code is none {
        <label>"Code" <input autocomplete="off" value={edit @typed}/></label>
      }
      <label>
        "Note"
        <input
          aria-label="Note"
          autocomplete="off"
          placeholder="Prefers weekends"
          value={edit @note}
        />
        <small>"Leave out names, and anything else that would identify them."</small>
      </label>
      if @problem is some(message) { <p class="alert danger" role="alert">{message}</p> }
      <footer>
        <button type="button" on.click={on.close()}>"Cancel"</button>
        <button class="primary">
          if code is none { "Add volunteer" } else { "Save" }
        </button>
      </footer>
    </form>
  </dialog.AlertDialog>
}
