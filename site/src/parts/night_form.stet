// The dialog in which a night is recorded, whether or not it was booked.
import time { Date }
import unicode
import ../commands
import ../register
import ../rules/diary
import ../rules/enrollment { Outcome }
import ../rules/recording
import ../rules/rest { Clash }
import ../rules/roster { EnrollmentId }
import ../wording
import ./form { Form, Mistake }
import ./night_warnings { RecordingWarnings }

pub view NightForm(
  id: EnrollmentId,
  first_date: Date,
  first_outcome: Outcome = :completed,
  on.close,
) {
  var date: Date? = first_date
  var outcome = first_outcome
  var note = ""
  var problem: Text? = none

  // The gaps that were on the screen when the button was pressed, before a problem took their
  // place.
  var accepted_gaps: List<Clash> = []

  live gaps = if @date is some(chosen) {
    recording.broken_gaps(register.roster, id, chosen, @outcome, register.today)
  } else {
    []
  }

  fn save() {
    if @problem is none { @accepted_gaps = @gaps }
    chosen = @date else fail Mistake.blank
    await commands.record(id, chosen, @outcome, unicode.trim(@note), accepted_gaps: @accepted_gaps)
  }

  <Form
    name="Record a night"
    heading="Record a night for {id.code}"
    button="Record night"
    clears_problem_on_typing={true}
    problem={edit @problem}
    save={save}
    on.close={on.close()}
  >
    if diary.next_step(register.roster, id) is some(next) {
      <p class="muted">
        "{wording.title_of(register.roster, id.study)} · {wording.describe_step(next)}"
      </p>
    }
    <label>"Evening of" <input type="date" required value={edit @date}/></label>
    <label>
      "Outcome"
      <select value={edit @outcome}>
        <option value="completed">"Completed"</option>
        <option value="spoiled">"Spoiled, and to be repeated"</option>
      </select>
    </label>
    <label>"Note" <input autofocus autocomplete="off" value={edit @note}/></label>
    view warnings() {
      if @date is some(chosen) {
        <RecordingWarnings id={id} date={chosen} outcome={@outcome} gaps={@gaps}/>
      }
    }
  </Form>
}
