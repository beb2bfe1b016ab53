// The dialog in which a volunteer, old or new, is given a place in a study.
import ../commands
import ../register
import ../rules/roster { EnrollmentId }
import ../rules/study { StudyId }
import ../wording
import ./code_field { is_new_code }
import ./code_form { CodeForm }

pub view EnrollForm(study: StudyId, on.close) {
  <CodeForm
    name="Enroll a volunteer"
    heading="Enroll in {wording.title_of(register.roster, study)}"
    study={study}
    label="Volunteer's code"
    button="Enroll"
    add_button="Add and enroll"
    save={code => await commands.enroll(EnrollmentId { study, code }, is_new: is_new_code(code))}
    on.close={on.close()}
  >
    <p class="muted">"A newcomer gets one of the least filled orders. A tie is drawn at random."</p>
  </CodeForm>
}
