// The buttons and dialogs that say how a night went.
import icons { Icon }
import time { Date }
import unicode
import ../commands
import ../register
import ../rules/beds
import ../rules/diary
import ../rules/enrollment { Outcome }
import ../rules/recording
import ../rules/rest { Clash }
import ../rules/roster { EnrollmentId, Roster }
import ../wording
import ./form { Form, Mistake }

// Settles a booking whose `date` has come.
pub view OutcomeButtons(id: EnrollmentId, date: Date) {
  var is_spoiling = false

  live whose = "{id.code} on {wording.month_and_day(date)}"

  <button class="primary" aria-label="Completed: {@whose}" on.click={commands.complete(id, date)}>
    <Icon name={icons.check}/>"Completed"
  </button>
  <button aria-label="Spoiled: {@whose}" on.click={@is_spoiling = true}>"Spoiled"</button>
  <button aria-label="Didn't come: {@whose}" on.click={commands.cancel_booking(id)}>
    "Didn't come"
  </button>
  if @is_spoiling {
    <NightForm id={id} first_date={date} first_outcome={:spoiled} on.close={@is_spoiling = false}/>
  }
}

// Records a night, whether or not it was booked.
pub view NightForm(
  id: EnrollmentId,
  first_date: Date,
  first_outcome: Outcome = :completed,
  on.close,
) {
  var date: Date? = first_date
  var outcome = first_outcome
  var note = ""
  var problem: Text? = none

  // The gaps that were on the screen when the button was pressed, before a problem took their
  // place.
  var accepted_gaps: List<Clash> = []

  live gaps = if @date is some(chosen) {
    recording.broken_gaps(register.roster, id, chosen, @outcome, register.today)
  } else {
    []
  }

  fn save() {
    if @problem is none { @accepted_gaps = @gaps }
    chosen = @date else fail Mistake.blank
    await commands.record(id, chosen, @outcome, unicode.trim(@note), accepted_gaps: @accepted_gaps)
  }

  <Form
    name="Record a night"
    heading="Record a night for {id.code}"
    button="Record night"
    clears_problem_on_typing={true}
    problem={edit @problem}
    save={save}
    on.close={on.close()}
  >
    if diary.next_step(register.roster, id) is some(next) {
      <p class="muted">
        "{wording.title_of(register.roster, id.study)} · {wording.describe_step(next)}"
      </p>
    }
    <label>"Evening of" <input type="date" required value={edit @date}/></label>
    <label>
      "Outcome"
      <select value={edit @outcome}>
        <option value="completed">"Completed"</option>
        <option value="spoiled">"Spoiled, and to be repeated"</option>
      </select>
    </label>
    <label>"Note" <input autofocus autocomplete="off" value={edit @note}/></label>
    view warnings() {
      if @date is some(chosen) and chosen <= register.today {
        for at, gap in @gaps key at { <GapWarning clash={gap}/> }
        <Cautions id={id} date={chosen} outcome={@outcome}/>
      }
    }
  </Form>
}

view Cautions(id: EnrollmentId, date: Date, outcome: Outcome) {
  after = recording.preview(register.roster, id, date, outcome, register.today) else return

  if register.roster.enrollments[id].booking != date { <BedWarning id={id} date={date}/> }
  if effect_of_recording(id, date, after) is some(effect) { <p class="alert warning">{effect}</p> }
}

view GapWarning(clash: Clash) {
  <p class="alert warning">{wording.warn_of_gaps(register.roster, [clash])}</p>
}

// Warns of a date that's closed or full, or that the volunteer can't come.
view BedWarning(id: EnrollmentId, date: Date) {
  live hindrances = beds.hindrances(register.roster, id.code, date)

  if not @hindrances.is_empty() {
    <p class="alert warning">
      "{wording.explain_all(register.roster, @hindrances)} Record it only if it really happened."
    </p>
  }
}

// Says what recording a night would do to the booking for another date.
fn effect_of_recording(id: EnrollmentId, date: Date, after: Roster) -> Text? {
  booked = try register.roster.enrollments.get(id)?.booking
  if booked == date { return none }
  if booked < date {
    return "This takes the place of the booking for {wording.short_date(booked)}."
  }

  describe_effect(id, booked, after)
}

// Says what marking a night as spoiled would do to the booking, by trying it on a copy.
fn effect_of_spoiling(id: EnrollmentId, date: Date) -> Text? {
  booked = try register.roster.enrollments.get(id)?.booking
  var after = copy register.roster
  after.spoil(id, date, "", register.today) catch _ { return none }
  describe_effect(id, booked, after)
}

fn describe_effect(id: EnrollmentId, booked: Date, after: Roster) -> Text? {
  booking = "the booking for {wording.short_date(booked)}"
  next = diary.next_step(after, id) else return "This finishes the study, and cancels {booking}."
  if next == diary.next_step(register.roster, id) { return none }
  "This changes {booking} to night {next.step + 1}: {next.name}."
}

// Marks the completed night of `date` as spoiled after all.
pub view SpoilForm(id: EnrollmentId, date: Date, on.close) {
  var reason = ""

  fn save() { await commands.spoil(id, date, unicode.trim(@reason)) }

  <Form
    name="Mark as spoiled"
    heading="Was {wording.short_date(date)} spoiled?"
    button="Mark as spoiled"
    is_destructive={true}
    save={save}
    on.close={on.close()}
  >
    <p class="muted">
      "It will stop counting as complete, so {id.code} needs its condition again to finish."
    </p>
    <label>"What went wrong" <input autofocus autocomplete="off" value={edit @reason}/></label>
    view warnings() {
      if effect_of_spoiling(id, date) is some(effect) { <p class="alert warning">{effect}</p> }
    }
  </Form>
}

// Corrects the date of one of the enrollment's nights. `latest` is the one that's picked at first.
pub view DateForm(id: EnrollmentId, latest: Date, on.close) {
  var from = latest
  var to: Date? = latest

  live nights = diary.nights_in(register.roster, id).filter(night => night.status != :booked)

  fn save() {
    await commands.correct_date(id, @from, @to else fail Mistake.blank)
  }

  <Form
    name="Correct a date"
    heading="Correct a date for {id.code}"
    button="Correct date"
    clears_problem_on_typing={true}
    save={save}
    on.close={on.close()}
  >
    <p class="muted">
      "The night keeps its condition and outcome, and its note gains the old date."
    </p>
    <label>
      "Night on record"
      <select value={@from} on.change={(@from, @to) = (value, value)}>
        for night in @nights key night.date.day_number() {
          <option value="{night.date}">
            "{wording.short_date(night.date)} · {wording.condition_name(register.roster, night)}, {night.status.name}"
          </option>
        }
      </select>
    </label>
    <label>"Evening of" <input type="date" required value={edit @to}/></label>
    view warnings() {
      if @to is some(chosen) and can_correct(id, @from, chosen) {
        if rest.clash_in_place_of(register.roster, id, chosen, @from) is some(clash) {
          <GapWarning clash={clash}/>
        }
        <BedWarning id={id} date={chosen}/>
      }
    }
  </Form>
}

// A date that will be refused gets no warning, which would suggest that it can be taken.
fn can_correct(id: EnrollmentId, from: Date, to: Date) -> Bool {
  var after = copy register.roster
  after.correct_date(id, from, to, "", register.today) catch _ { return false }
  true
}
