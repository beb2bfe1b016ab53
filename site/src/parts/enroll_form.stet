// The dialog in which a volunteer, old or new, is given a place in a study.
import ../commands
import ../register
import ../rules/roster { EnrollmentId }
import ../rules/study { StudyId }
import ../rules/volunteer
import ../wording
import ./code_field { CodeField, is_new_code }
import ./form { Form, Mistake }

const add_button = "Add and enroll"

pub view EnrollForm(study: StudyId, on.close) {
  var typed = ""
  var problem: Text? = none

  live code = volunteer.read_code(@typed)
  live is_new = is_new_code(@typed)

  fn save() {
    chosen = @code else fail Mistake.wrong(wording.code_rule)
    commands.enroll(EnrollmentId { study, code: chosen }, is_new: @is_new)
  }

  <Form
    name="Enroll a volunteer"
    heading="Enroll in {wording.title_of(register.roster, study)}"
    button={if @is_new { add_button } else { "Enroll" }}
    closes_on_outside_click={true}
    problem={edit @problem}
    save={save}
    on.close={on.close()}
  >
    <p class="muted">"A newcomer gets one of the least filled orders. A tie is drawn at random."</p>
    <CodeField
      label="Volunteer's code"
      study={study}
      typed={@typed}
      add_button={add_button}
      on.input={(@typed, @problem) = (value, none)}
    />
  </Form>
}
