// The dialog in which a night's date is corrected.
import time { Date }
import ../commands
import ../register
import ../rules/diary
import ../rules/roster { EnrollmentId }
import ../wording
import ./form { Form, Mistake }
import ./night_warnings { CorrectionWarnings }

// `latest` is the date of the night that's picked at first.
pub view DateForm(id: EnrollmentId, latest: Date, on.close) {
  var from = latest
  var to: Date? = latest

  live nights = diary.nights_in(register.roster, id).filter(night => night.status != :booked)

  fn save() {
    await commands.correct_date(id, @from, @to else fail Mistake.blank)
  }

  <Form
    name="Correct a date"
    heading="Correct a date for {id.code}"
    button="Correct date"
    clears_problem_on_typing={true}
    save={save}
    on.close={on.close()}
  >
    <p class="muted">
      "The night keeps its condition and outcome, and its note gains the old date."
    </p>
    <label>
      "Night on record"
      <select value={@from} on.change={(@from, @to) = (value, value)}>
        for night in @nights key night.date.day_number() {
          <option value="{night.date}">
            "{wording.short_date(night.date)} · {wording.condition_name(register.roster, night)}, {night.status.name}"
          </option>
        }
      </select>
    </label>
    <label>"Evening of" <input type="date" required value={edit @to}/></label>
    view warnings() {
      if @to is some(chosen) { <CorrectionWarnings id={id} from={@from} to={chosen}/> }
    }
  </Form>
}
