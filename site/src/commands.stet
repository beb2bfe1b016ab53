// The changes that more than one screen offers. Each says what came of it, in a toast.
import locale
import router
import time { Date }
import widgets/dialog
import widgets/toasts
import ./addresses
import ./register
import ./rules/enrollment { Outcome }
import ./rules/flags
import ./rules/recording
import ./rules/refusal { Refusal }
import ./rules/replacement { Plan }
import ./rules/rest { Clash }
import ./rules/roster { EnrollmentId, Roster }
import ./wording

// The coordinator was asked about a change, and chose not to make it.
pub data WentBack {}

pub fn complain(refusal: Refusal) {
  toasts.show(wording.explain(register.roster, refusal), kind: :error)
}

// Makes a change, after asking about each booking for tonight that it would upset. It's tried
// afresh after each answer, since another tab may have saved meanwhile, or the date may have
// turned.
fn change_after_asking(news: Str, make_change: pure fn(edit Roster, Date) fails Refusal)
    fails Refusal {
  var not_begun = List<EnrollmentId>()
  loop {
    register.change(news, make_change, not_begun: not_begun) catch :may_have_begun(id) {
      if not await is_still_to_come(id) { fail Refusal.may_have_begun(id) }
      not_begun.push(id)
      continue
    }

    return
  }
}

// Escape counts as "It has begun", which changes nothing.
fn is_still_to_come(id: EnrollmentId) -> Bool {
  await dialog.confirm(
    "Has tonight begun for {id.code} in {wording.title_of(register.roster, id.study)}?",
    detail: "This would discard tonight's booking, or give it another condition. A night that has begun has to be recorded first, even if they left early.",
    accept: "It hasn't begun",
    decline: "It has begun",
    is_destructive: true,
  )
}

// Makes a change, and says `done` if that worked or why not if it didn't.
pub fn attempt(done: Str, make_change: pure fn(edit Roster, Date) fails Refusal) -> ignorable Bool {
  await change_after_asking(done, make_change) catch refusal {
    complain(refusal)
    return false
  }

  toasts.show(done, kind: :success)
  true
}

// Changes beds or availability, after saying how many bookings that would flag. It's tried afresh
// after the answer, and asks again if another tab's work means that it would flag others. A
// refusal is left to the caller's form.
pub fn replan(done: Str, make_change: pure fn(edit Roster) fails Refusal) fails Refusal | WentBack {
  var told = List<EnrollmentId>()
  loop {
    register.change(
      done,
      (it, today) => flags.apply(edit it, today, told, make_change),
    ) catch :would_flag(ids) {
      if not await dialog.confirm(
        wording.explain(register.roster, :would_flag(ids)),
        detail: "Nothing is canceled or moved. Tonight lists each booking that no longer fits, with the soonest date that would.",
        accept: "Make the change",
        decline: "Go back",
      ) {
        fail WentBack {}
      }

      told = ids
      continue
    }

    toasts.show(done, kind: :success)
    return
  }
}

// With `is_new`, the volunteer is added to the register first. A refusal is left to the caller,
// which may have a form to show it in.
pub fn enroll(id: EnrollmentId, is_new: Bool = false) {
  // Any number of tied orders, up to 16, divides this, so each is as likely as the others.
  draw = Random.below(720_720)
  title = wording.title_of(register.roster, id.study)
  order = register.change("{id.code} joined {title}.", (it, _) => {
    if is_new { it.add_volunteer(id.code, "") }
    it.enroll(id, draw)
  })

  toasts.show("{id.code} has order {order + 1} in {title}.", kind: :success)
}

pub action move(id: EnrollmentId, order: Size) {
  skip if running

  await attempt("{id.code} moved to order {order + 1}.", (it, today) => it.move(id, order, today))
}

// Enrolls a volunteer from their own page, and turns it to that study's calendar.
pub fn join(id: EnrollmentId) {
  enroll(id) catch refusal {
    complain(refusal)
    return
  }

  if not register.roster.is_finished(id) { router.replace(addresses.calendar_of(id)) }
}

pub action drop_out(id: EnrollmentId) {
  skip if running

  title = wording.title_of(register.roster, id.study)
  detail =
    "Their place reopens and any booking is canceled. Nights that they've slept stay on record."
  question = "Is {id.code} dropping out of {title}?"
  if not await dialog.confirm(question, detail: detail, accept: "Drop out", is_destructive: true) {
    return
  }

  await attempt(
    "{id.code} dropped out of {title}, and their place is open again.",
    (it, today) => it.drop_out(id, today),
  )
}

// A refusal is left to the caller's form.
pub fn replace(plan: Plan) {
  title = wording.title_of(register.roster, plan.leaver.study)
  news = "{plan.reserve} replaced {plan.leaver.code} in {title}."
  await change_after_asking(news, (it, today) => replacement.apply(edit it, plan, today))
  next = if plan.place.date is some(date) {
    "are booked for {wording.short_date(date)}"
  } else {
    "are waiting for a date"
  }

  toasts.show("{news} They have order {plan.place.order + 1}, and {next}.", kind: :success)
}

pub action book(id: EnrollmentId, date: Date) {
  skip if running

  title = wording.title_of(register.roster, id.study)
  await attempt(
    "{id.code} is booked for {wording.short_date(date)} in {title}.",
    (it, today) => it.book(id, date, today),
  )
}

// Canceling says that the night didn't happen, so there's nothing to ask.
pub fn cancel_booking(id: EnrollmentId) {
  done = "{id.code}'s booking was canceled."
  register.change(done, (it, _) => it.cancel_booking(id), not_begun: [id]) catch refusal {
    complain(refusal)
    return
  }

  toasts.show(done, kind: :success)
}

// Records a night, after asking about any rest gap that it breaks and that the caller hasn't
// `shown`. It's tried afresh after the answer, and asks again if another tab's work means that it
// breaks others. A refusal is left to the caller, which may have a form to show it in.
pub fn record(id: EnrollmentId, date: Date, outcome: Outcome, note: Text, shown: List<Clash> = [])
    fails Refusal | WentBack {
  night = "{id.code}'s night of {wording.month_and_day(date)}"
  title = wording.title_of(register.roster, id.study)
  news = "{night} is recorded as {outcome.name}."
  var warned = shown
  loop {
    await change_after_asking(
      news,
      (it, today) => recording.apply(edit it, id, date, outcome, note, today, warned),
    ) catch :breaks_gaps(gaps) {
      if not await dialog.confirm(
        "Record {night} in {title}?",
        detail: wording.warn_of_gaps(register.roster, gaps),
        accept: "Record night",
        decline: "Go back",
        is_destructive: true,
      ) {
        fail WentBack {}
      }

      warned = gaps
      continue
    }

    finish = "{id.code} has finished {title}."
    toasts.show(if register.roster.is_finished(id) { finish } else { news }, kind: :success)
    return
  }
}

pub action complete(id: EnrollmentId, date: Date) {
  skip if running

  await record(id, date, :completed, "") catch failure {
    if failure is Refusal(refusal) { complain(refusal) }
  }
}

// A refusal is left to the caller's form.
pub fn spoil(id: EnrollmentId, date: Date, reason: Text) {
  done = "{id.code}'s night of {wording.month_and_day(date)} is now marked as spoiled."
  await change_after_asking(done, (it, today) => it.spoil(id, date, reason, today))
  toasts.show(done, kind: :success)
}

// A refusal is left to the caller's form.
pub fn correct_date(id: EnrollmentId, from: Date, to: Date) {
  done =
    "{id.code}'s night of {wording.month_and_day(from)} is now dated {wording.month_and_day(to)}."
  remark = "Date corrected from {locale.date(from)}"
  register.change(done, (it, today) => it.correct_date(id, from, to, remark, today))
  toasts.show(done, kind: :success)
}

pub fn undo() {
  if register.step_back() is some(news) { toasts.show("Undone: {news}") }
}

pub fn redo() {
  if register.step_forward() is some(news) { toasts.show("Redone: {news}") }
}
