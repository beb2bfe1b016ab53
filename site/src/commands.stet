// The changes that the page makes. Each says what came of it, in a toast.
//
// What differs is who shows a refusal. A button has nowhere to, so its command uses
// `toast_refusal`. A form's command just fails, and parts/form.stet shows why.
import locale
import router
import time { Date }
import widgets/dialog
import widgets/toasts
import ./addresses
import ./asking { WentBack }
import ./register
import ./rules/enrollment { Outcome }
import ./rules/flags
import ./rules/question { Answers, Question }
import ./rules/recording
import ./rules/refusal { Refusal }
import ./rules/replacement { Plan }
import ./rules/rest { Clash }
import ./rules/roster { EnrollmentId, Roster }
import ./wording

pub fn save_and_announce(
  news: Str,
  make_change: pure fn(edit Roster, Date, Answers) fails Refusal | Question,
  given: Answers = Answers {},
) {
  await asking.save(news, make_change, given: given)
  toasts.show(news, kind: :success)
}

// Does the same for a change to beds or availability, which also asks before it flags a booking.
pub fn save_asking_about_flags(news: Str, make_change: pure fn(edit Roster) fails Refusal) {
  await save_and_announce(
    news,
    (it, today, answers) => flags.apply(edit it, today, answers, make_change),
  )
}

// Says whether the change was made.
pub fn toast_refusal(save: fn() fails Refusal | WentBack) -> ignorable Bool {
  await save() catch failure {
    if failure is Refusal(refusal) {
      toasts.show(wording.explain(register.roster, refusal), kind: :error)
    }

    return false
  }

  true
}

// Commands for buttons.

// Enrolls a volunteer from their own page, and turns it to that study's calendar.
pub action join(id: EnrollmentId) {
  skip if running

  has_joined = await toast_refusal(() => enroll(id))
  if has_joined and not register.roster.is_finished(id) {
    router.replace(addresses.calendar_of(id))
  }
}

pub action move(id: EnrollmentId, order: Size) {
  skip if running

  news = "{id.code} moved to order {order + 1}."
  await toast_refusal(() => save_and_announce(news, (it, today, _) => it.move(id, order, today)))
}

pub action drop_out(id: EnrollmentId) {
  skip if running

  title = wording.title_of(register.roster, id.study)
  detail =
    "Their place reopens and any booking is canceled. Nights that they've slept stay on record."
  question = "Is {id.code} dropping out of {title}?"
  if not await dialog.confirm(question, detail: detail, accept: "Drop out", is_destructive: true) {
    return
  }

  news = "{id.code} dropped out of {title}, and their place is open again."
  await toast_refusal(() => save_and_announce(news, (it, today, _) => it.drop_out(id, today)))
}

pub action book(id: EnrollmentId, date: Date) {
  skip if running

  title = wording.title_of(register.roster, id.study)
  news = "{id.code} is booked for {wording.short_date(date)} in {title}."
  await toast_refusal(() => save_and_announce(news, (it, today, _) => it.book(id, date, today)))
}

pub action cancel_booking(id: EnrollmentId) {
  skip if running

  // Canceling says that the night didn't happen, so there's nothing to ask.
  given = Answers { not_begun: [id] }
  news = "{id.code}'s booking was canceled."
  await toast_refusal(
    () => save_and_announce(news, (it, _, _) => it.cancel_booking(id), given: given)
  )
}

pub action complete(id: EnrollmentId, date: Date) {
  skip if running

  await toast_refusal(() => record(id, date, :completed, ""))
}

pub fn undo() {
  if register.step_back() is some(news) { toasts.show("Undone: {news}") }
}

pub fn redo() {
  if register.step_forward() is some(news) { toasts.show("Redone: {news}") }
}

// Commands for forms.

// With `is_new`, the volunteer is added to the register first.
pub fn enroll(id: EnrollmentId, is_new: Bool = false) {
  // Any number of tied orders, up to 16, divides this, so each is as likely as the others.
  draw = Random.below(720_720)
  title = wording.title_of(register.roster, id.study)
  order = await asking.save("{id.code} joined {title}.", (it, _, _) => {
    if is_new { it.add_volunteer(id.code, "") }
    it.enroll(id, draw)
  })

  toasts.show("{id.code} has order {order + 1} in {title}.", kind: :success)
}

pub fn replace(plan: Plan) {
  title = wording.title_of(register.roster, plan.leaver.study)
  news = "{plan.reserve} replaced {plan.leaver.code} in {title}."
  await asking.save(news, (it, today, _) => replacement.apply(edit it, plan, today))
  next = if plan.place.date is some(date) {
    "are booked for {wording.short_date(date)}"
  } else {
    "are waiting for a date"
  }

  toasts.show("{news} They have order {plan.place.order + 1}, and {next}.", kind: :success)
}

// It asks about any rest gap that the night breaks, unless that's among `accepted_gaps`.
pub fn record(
  id: EnrollmentId,
  date: Date,
  outcome: Outcome,
  note: Text,
  accepted_gaps: List<Clash> = [],
) {
  title = wording.title_of(register.roster, id.study)
  news = "{wording.night_of(id, date)} is recorded as {outcome.name}."
  await asking.save(
    news,
    (it, today, answers) => recording.apply(edit it, id, date, outcome, note, today, answers),
    given: Answers { accepted_gaps },
  )

  finish = "{id.code} has finished {title}."
  toasts.show(if register.roster.is_finished(id) { finish } else { news }, kind: :success)
}

pub fn spoil(id: EnrollmentId, date: Date, reason: Text) {
  news = "{wording.night_of(id, date)} is now marked as spoiled."
  await save_and_announce(news, (it, today, _) => it.spoil(id, date, reason, today))
}

pub fn correct_date(id: EnrollmentId, from: Date, to: Date) {
  news = "{wording.night_of(id, from)} is now dated {wording.month_and_day(to)}."
  remark = "Date corrected from {locale.date(from)}"
  await save_and_announce(news, (it, today, _) => it.correct_date(id, from, to, remark, today))
}
