// Every change to the roster is a command here, however few screens offer it. Each saves through
// `asking.save`, which package.stet keeps for this file. Only restoring, erasing and loading the
// example are elsewhere, since they put a whole other register in place.
//
// What differs is who shows a refusal. A button has nowhere to, so its command uses
// `toast_refusal`. A form's command just fails, and parts/form.stet shows why.
import locale
import router
import time { Date }
import widgets/dialog
import widgets/toasts
import ./addresses
import ./asking { WentBack }
import ./register
import ./rules/availability { Absence, DaysOff }
import ./rules/enrollment { Outcome }
import ./rules/flags
import ./rules/lab { BedRange, WeekBeds }
import ./rules/question { Answers, Question }
import ./rules/recording
import ./rules/refusal { Refusal }
import ./rules/replacement { Plan }
import ./rules/rest { Clash }
import ./rules/roster { EnrollmentId, Roster }
import ./rules/study { Study, StudyId }
import ./rules/volunteer { Code }
import ./wording

// Saves a change, and gives its `news` in a toast.
fn save_and_announce(
  news: Str,
  make_change: pure fn(edit Roster, Date, Answers) fails Refusal | Question,
  given: Answers = Answers {},
) {
  await asking.save(news, make_change, given: given)
  toasts.show(news, kind: :success)
}

// Saves and announces a change to beds or availability, which asks before it flags any booking.
fn save_asking_about_flags(news: Str, make_change: pure fn(edit Roster) fails Refusal) {
  await save_and_announce(
    news,
    (it, today, answers) => flags.apply(edit it, today, answers, make_change),
  )
}

// Runs `save`, and shows any refusal in a toast. Returns whether the change was made.
fn toast_refusal(save: fn() fails Refusal | WentBack) -> ignorable Bool {
  await save() catch failure {
    if failure is Refusal(refusal) {
      toasts.show(wording.explain(register.roster, refusal), kind: :error)
    }

    return false
  }

  true
}

fn is_sure(title: Str, detail: Str, accept: Str) -> Bool {
  await dialog.confirm(title, detail: detail, accept: accept, is_destructive: true)
}

// Commands for buttons.

// Enrolls a volunteer from their own page, and turns it to that study's calendar.
pub action join(id: EnrollmentId) {
  skip if running

  has_joined = await toast_refusal(() => enroll(id))
  if has_joined and not register.roster.is_finished(id) {
    router.replace(addresses.calendar_of(id))
  }
}

pub action move(id: EnrollmentId, order: Size) {
  skip if running

  news = "{id.code} moved to order {order + 1}."
  await toast_refusal(() => save_and_announce(news, (it, today, _) => it.move(id, order, today)))
}

pub action drop_out(id: EnrollmentId) {
  skip if running

  title = wording.title_of(register.roster, id.study)
  detail =
    "Their place reopens and any booking is canceled. Nights that they've slept stay on record."
  if not await is_sure("Is {id.code} dropping out of {title}?", detail, "Drop out") { return }

  news = "{id.code} dropped out of {title}, and their place is open again."
  await toast_refusal(() => save_and_announce(news, (it, today, _) => it.drop_out(id, today)))
}

pub action book(id: EnrollmentId, date: Date) {
  skip if running

  title = wording.title_of(register.roster, id.study)
  news = "{id.code} is booked for {wording.short_date(date)} in {title}."
  await toast_refusal(() => save_and_announce(news, (it, today, _) => it.book(id, date, today)))
}

pub action cancel_booking(id: EnrollmentId) {
  skip if running

  // Canceling says that the night didn't happen, so there's nothing to ask.
  given = Answers { not_begun: [id] }
  news = "{id.code}'s booking was canceled."
  await toast_refusal(
    () => save_and_announce(news, (it, _, _) => it.cancel_booking(id), given: given)
  )
}

pub action complete(id: EnrollmentId, date: Date) {
  skip if running

  await toast_refusal(() => record(id, date, :completed, ""))
}

pub action remove_study(id: StudyId, title: Text) {
  skip if running

  detail = "Its places and bookings go with it. Its volunteers stay in the register."
  if not await is_sure("Remove {title}?", detail, "Remove") { return }

  news = "{title} was removed."
  is_removed =
    await toast_refusal(() => save_and_announce(news, (it, today, _) => it.remove_study(id, today)))
  if is_removed { router.replace("/studies") }
}

pub action remove_volunteer(code: Code) {
  skip if running

  detail = "Any places and bookings that they have are given up."
  if not await is_sure("Remove {code}?", detail, "Remove") { return }

  news = "{code} was removed."
  is_removed = await toast_refusal(
    () => save_and_announce(news, (it, today, _) => it.remove_volunteer(code, today))
  )
  if is_removed { router.replace("/volunteers") }
}

pub fn remove_bed_range(range: BedRange) {
  news = "The beds for {wording.dates(range.span)} were removed."
  await toast_refusal(() => save_asking_about_flags(news, it => it.remove_bed_range(range)))
}

pub fn remove_absence(code: Code, absence: Absence) {
  news = "{code}'s time away for {wording.dates(absence.span)} was removed."
  await toast_refusal(() => save_asking_about_flags(news, it => it.remove_absence(code, absence)))
}

pub fn undo() {
  if register.step_back() is some(news) { toasts.show("Undone: {news}") }
}

pub fn redo() {
  if register.step_forward() is some(news) { toasts.show("Redone: {news}") }
}

// Commands for forms. `seen` is what a form started from. The first four show no toast, since the
// screen itself shows what they did.

pub fn add_study(study: Study) {
  id = await asking.save("{study.title} was created.", (it, _, _) => it.add_study(study))
  router.push(addresses.of_study(id))
}

pub fn revise_study(id: StudyId, seen: Study, study: Study) {
  await asking.save("{study.title} was edited.", (it, _, _) => it.revise_study(id, seen, study))
}

pub fn add_volunteer(code: Code, note: Text) {
  await asking.save("{code} was added.", (it, _, _) => it.add_volunteer(code, note))
  router.push(addresses.of_volunteer(code))
}

pub fn set_note(code: Code, seen: Text, note: Text) {
  await asking.save("{code}'s note was edited.", (it, _, _) => it.set_note(code, seen, note))
}

// With `is_new`, the volunteer is added to the register first.
pub fn enroll(id: EnrollmentId, is_new: Bool = false) {
  // Any number of tied orders, up to 16, divides this, so each is as likely as the others.
  draw = Random.below(720_720)
  title = wording.title_of(register.roster, id.study)
  order = await asking.save("{id.code} joined {title}.", (it, _, _) => {
    if is_new { it.add_volunteer(id.code, "") }
    it.enroll(id, draw)
  })

  toasts.show("{id.code} has order {order + 1} in {title}.", kind: :success)
}

pub fn replace(plan: Plan) {
  title = wording.title_of(register.roster, plan.leaver.study)
  news = "{plan.reserve} replaced {plan.leaver.code} in {title}."
  await asking.save(news, (it, today, _) => replacement.apply(edit it, plan, today))
  next = if plan.place.date is some(date) {
    "are booked for {wording.short_date(date)}"
  } else {
    "are waiting for a date"
  }

  toasts.show("{news} They have order {plan.place.order + 1}, and {next}.", kind: :success)
}

// It asks about any rest gap that the night breaks, unless that's among `accepted_gaps`.
pub fn record(
  id: EnrollmentId,
  date: Date,
  outcome: Outcome,
  note: Text,
  accepted_gaps: List<Clash> = [],
) {
  title = wording.title_of(register.roster, id.study)
  news = "{wording.night_of(id, date)} is recorded as {outcome.name}."
  await asking.save(
    news,
    (it, today, answers) => recording.apply(edit it, id, date, outcome, note, today, answers),
    given: Answers { accepted_gaps },
  )

  finish = "{id.code} has finished {title}."
  toasts.show(if register.roster.is_finished(id) { finish } else { news }, kind: :success)
}

pub fn spoil(id: EnrollmentId, date: Date, reason: Text) {
  news = "{wording.night_of(id, date)} is now marked as spoiled."
  await save_and_announce(news, (it, today, _) => it.spoil(id, date, reason, today))
}

pub fn correct_date(id: EnrollmentId, from: Date, to: Date) {
  news = "{wording.night_of(id, from)} is now dated {wording.month_and_day(to)}."
  remark = "Date corrected from {locale.date(from)}"
  await save_and_announce(news, (it, today, _) => it.correct_date(id, from, to, remark, today))
}

pub fn set_weekday_beds(seen: WeekBeds, weekdays: WeekBeds) {
  news = "The weekly beds were changed."
  await save_asking_about_flags(news, it => it.set_weekday_beds(seen, weekdays))
}

pub fn add_bed_range(range: BedRange) {
  news = "The beds for {wording.dates(range.span)} were set."
  await save_asking_about_flags(news, it => it.add_bed_range(range))
}

pub fn set_days_off(code: Code, seen: DaysOff, days_off: DaysOff) {
  news = "{code}'s weekdays were changed."
  await save_asking_about_flags(news, it => it.set_days_off(code, seen, days_off))
}

pub fn add_absence(code: Code, absence: Absence) {
  news = "{code} is away for {wording.dates(absence.span)}."
  await save_asking_about_flags(news, it => it.add_absence(code, absence))
}
