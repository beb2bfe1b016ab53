// The dialog in which a volunteer, old or new, is given a place in a study.
import widgets/dialog
import ../commands
import ../register
import ../rules/roster { EnrollmentId }
import ../rules/study { StudyId }
import ../rules/volunteer
import ../wording
import ./code_field { CodeField, is_new_code }

const add_button = "Add and enroll"

pub view EnrollForm(study: StudyId, on.close) {
  var typed = ""
  var problem: Text? = none

  live code = volunteer.read_code(@typed)
  live is_new = is_new_code(@typed)

  fn submit() {
    chosen = @code else {
      @problem = wording.code_rule
      return
    }

    commands.enroll(EnrollmentId { study, code: chosen }, is_new: @is_new) catch refusal {
      @problem = wording.explain(register.roster, refusal)
      return
    }

    on.close()
  }

  <dialog.Dialog aria-label="Enroll a volunteer" on.close={on.close()}>
    <form on.submit={submit()}>
      <h2>"Enroll in {wording.title_of(register.roster, study)}"</h2>
      <p class="muted">
        "A newcomer gets one of the least filled orders. A tie is drawn at random."
      </p>
      <CodeField
        label="Volunteer's code"
        study={study}
        typed={@typed}
        add_button={add_button}
        on.input={(@typed, @problem) = (value, none)}
      />
      if @problem is some(message) { <p class="alert danger" role="alert">{message}</p> }
      <footer>
        <button type="button" on.click={on.close()}>"Cancel"</button>
        <button class="primary">
          if @is_new { {add_button} } else { "Enroll" }
        </button>
      </footer>
    </form>
  </dialog.Dialog>
}
