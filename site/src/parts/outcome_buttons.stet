// The buttons that say how a booked night went.
import icons { Icon }
import time { Date }
import ../commands
import ../rules/roster { EnrollmentId }
import ../wording
import ./night_form { NightForm }

// Settles a booking whose `date` has come.
pub view OutcomeButtons(id: EnrollmentId, date: Date) {
  var is_spoiling = false

  live whose = "{id.code} on {wording.month_and_day(date)}"

  <button class="primary" aria-label="Completed: {@whose}" on.click={commands.complete(id, date)}>
    <Icon name={icons.check}/>"Completed"
  </button>
  <button aria-label="Spoiled: {@whose}" on.click={@is_spoiling = true}>"Spoiled"</button>
  <button aria-label="Didn't come: {@whose}" on.click={commands.cancel_booking(id)}>
    "Didn't come"
  </button>
  if @is_spoiling {
    <NightForm id={id} first_date={date} first_outcome={:spoiled} on.close={@is_spoiling = false}/>
  }
}
