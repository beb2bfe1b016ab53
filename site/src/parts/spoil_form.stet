// The dialog in which a completed night is marked as spoiled after all.
import time { Date }
import unicode
import ../commands
import ../rules/roster { EnrollmentId }
import ../wording
import ./form { Form }
import ./night_warnings { SpoilingWarning }

pub view SpoilForm(id: EnrollmentId, date: Date, on.close) {
  var reason = ""

  fn save() { await commands.spoil(id, date, unicode.trim(@reason)) }

  <Form
    name="Mark as spoiled"
    heading="Was {wording.short_date(date)} spoiled?"
    button="Mark as spoiled"
    is_destructive={true}
    save={save}
    on.close={on.close()}
  >
    <p class="muted">
      "It will stop counting as complete, so {id.code} needs its condition again to finish."
    </p>
    <label>"What went wrong" <input autofocus autocomplete="off" value={edit @reason}/></label>
    view warnings() {
      <SpoilingWarning id={id} date={date}/>
    }
  </Form>
}
