// What the three forms for a night warn of. Each tries its change on a copy, and says nothing of
// one that will be refused, since a warning would suggest that it can be made.
import time { Date }
import ../register
import ../rules/beds
import ../rules/diary
import ../rules/enrollment { Outcome }
import ../rules/recording
import ../rules/rest { Clash }
import ../rules/roster { EnrollmentId, Roster }
import ../rules/trial
import ../wording

// `gaps` are shown even for a night that will be refused, as Completed asks about them in any case.
// They come from the form, which has to pass on just the ones that were shown.
pub view RecordingWarnings(id: EnrollmentId, date: Date, outcome: Outcome, gaps: [Clash]) {
  for at, gap in gaps key at { <GapWarning clash={gap}/> }
  if recording.preview(register.roster, id, date, outcome, register.today) is some(after) {
    if register.roster.enrollments[id].booking != date { <BedWarning id={id} date={date}/> }
    if effect_of_recording(id, date, after) is some(effect) {
      <p class="alert warning">{effect}</p>
    }
  }
}

pub view SpoilingWarning(id: EnrollmentId, date: Date) {
  booked = register.roster.enrollments.get(id)?.booking else return
  today = register.today
  after = trial.after(register.roster, it => it.spoil(id, date, "", today)) catch _ { return }

  if describe_effect(id, booked, after) is some(effect) { <p class="alert warning">{effect}</p> }
}

pub view CorrectionWarnings(id: EnrollmentId, from: Date, to: Date) {
  today = register.today
  _ = trial.after(register.roster, it => it.correct_date(id, from, to, "", today)) catch _ {
    return
  }

  if rest.clash_in_place_of(register.roster, id, to, from) is some(clash) {
    <GapWarning clash={clash}/>
  }
  <BedWarning id={id} date={to}/>
}

view GapWarning(clash: Clash) {
  <p class="alert warning">{wording.warn_of_gaps(register.roster, [clash])}</p>
}

// Warns of a date that's closed or full, or that the volunteer can't come.
view BedWarning(id: EnrollmentId, date: Date) {
  live hindrances = beds.hindrances(register.roster, id.code, date)

  if not @hindrances.is_empty() {
    <p class="alert warning">
      "{wording.explain_all(register.roster, @hindrances)} Record it only if it really happened."
    </p>
  }
}

// Says what recording a night would do to the booking for another date.
fn effect_of_recording(id: EnrollmentId, date: Date, after: Roster) -> Text? {
  booked = try register.roster.enrollments.get(id)?.booking
  if booked == date { return none }
  if booked < date {
    return "This takes the place of the booking for {wording.short_date(booked)}."
  }

  describe_effect(id, booked, after)
}

// Says what has become of the booking for `booked` in `after`, unless that's nothing.
fn describe_effect(id: EnrollmentId, booked: Date, after: Roster) -> Text? {
  booking = "the booking for {wording.short_date(booked)}"
  next = diary.next_step(after, id) else return "This finishes the study, and cancels {booking}."
  if next == diary.next_step(register.roster, id) { return none }
  "This changes {booking} to night {next.step + 1}: {next.name}."
}
