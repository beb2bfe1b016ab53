// The terms in which the roster's claims say when a change is allowed, and what it leaves alone.
// None of this runs. It reads the fields for itself, so that a slip in one of the code's helpers
// isn't in the claims too.
import time { Date }
import unicode
import ./enrollment { Enrollment, Outcome }
import ./roster { EnrollmentId, Roster }
import ./study { Study, StudyId }
import ./volunteer { Code }

// Everyone who has an order had that same one before.
pub spec fn gives_no_order(before: Roster, after: Roster) -> Bool {
  every id, now in after.enrollments {
    before.enrollments.get(id) is some(was) and now.order == was.order
  }
}

// Nobody leaves a study, or comes back to one.
pub spec fn keeps_members(before: Roster, after: Roster) -> Bool {
  every id, was in before.enrollments {
    after.enrollments.get(id) is some(now) and now.has_dropped_out == was.has_dropped_out
  }
}

// No night is added or altered.
pub spec fn keeps_nights(before: Roster, after: Roster) -> Bool {
  every id, now in after.enrollments {
    if before.enrollments.get(id) is some(was) {
      now.nights == was.nights
    } else {
      now.nights.is_empty()
    }
  }
}

// Every booking was there before.
pub spec fn books_nothing(before: Roster, after: Roster) -> Bool {
  every id, now in after.enrollments {
    now.booking is none or before.enrollments.get(id)?.booking == now.booking
  }
}

// Every booking is still there.
pub spec fn keeps_bookings(before: Roster, after: Roster) -> Bool {
  every id, was in before.enrollments {
    was.booking is none or after.enrollments.get(id)?.booking == was.booking
  }
}

// A booking that has passed may have been slept, so later dates still have to keep their distance:
// it's still there, or a night that's at least as recent is on record in its study.
pub spec fn keeps_passed_bookings(before: Roster, after: Roster, today: Date) -> Bool {
  every id, was in before.enrollments {
    if was.booking is some(booked) and booked < today {
      after.enrollments.get(id) is some(now)
        and (now.booking == booked or now.nights.any(night => night.date >= booked))
    }
  }
}

// Tonight's booking is still there, or is on record as a night, and is for the same condition.
pub spec fn keeps_tonight_for(
  before: Roster,
  after: Roster,
  id: EnrollmentId,
  today: Date,
) -> Bool {
  if before.enrollments.get(id) is some(was) and was.booking == today {
    after.enrollments.get(id) is some(now)
      and now.order == was.order
      and ((now.booking == today and now.next_step() == was.next_step())
        or any night in now.nights { night.date == today and night.step == was.next_step() })
  }
}

// That goes for everyone whose night may have begun.
pub spec fn keeps_tonight(
  before: Roster,
  after: Roster,
  today: Date,
  not_begun: [EnrollmentId],
) -> Bool {
  every id, _ in before.enrollments {
    not_begun.has(id) or keeps_tonight_for(before, after, id, today)
  }
}

// Every enrollment but one is just as it was.
pub spec fn touches_only(before: Roster, after: Roster, id: EnrollmentId) -> Bool {
  every other: EnrollmentId {
    other == id or after.enrollments.get(other) == before.enrollments.get(other)
  }
}

// The volunteer has joined the study, and hasn't dropped out.
pub spec fn is_in(roster: Roster, id: EnrollmentId) -> Bool {
  roster.enrollments.get(id) is some(it) and not it.has_dropped_out
}

// No booking's date has passed without anyone saying what came of it.
pub spec fn is_settled(enrollment: Enrollment, today: Date) -> Bool {
  if enrollment.booking is some(booked) { booked >= today }
}

pub spec fn is_least_filled(roster: Roster, study: StudyId, order: Size) -> Bool {
  roster.studies.get(study) is some(it)
    and order < it.order_count()
    and every other in 0..it.order_count() {
      roster.filled(study, order) <= roster.filled(study, other)
    }
}

// A volunteer who can't have slept yet may go to a least filled order that's emptier than their
// own.
pub spec fn may_move(roster: Roster, id: EnrollmentId, order: Size, today: Date) -> Bool {
  roster.enrollments.get(id) is some(it)
    and not it.has_dropped_out
    and it.nights.is_empty()
    and (if it.booking is some(booked) { booked > today })
    and is_least_filled(roster, id.study, order)
    and roster.filled(id.study, order) < roster.filled(id.study, it.order)
}

// A step of the order has a night that still counts.
pub spec fn is_complete(enrollment: Enrollment, step: Int) -> Bool {
  any night in enrollment.nights { night.step == step and night.outcome == :completed }
}

// The step is the earliest in the order that isn't complete.
pub spec fn is_next(enrollment: Enrollment, step: Int) -> Bool {
  step >= 0
    and not is_complete(enrollment, step)
    and every earlier in 0..step { is_complete(enrollment, earlier) }
}

// A night finishes a study if it's completed, and every step but its own is complete already.
pub spec fn would_finish(roster: Roster, id: EnrollmentId, outcome: Outcome) -> Bool {
  it = roster.enrollments.get(id) else return false
  steps = roster.studies[id.study].conditions.size
  outcome == :completed and every step in 0..steps { is_complete(it, step) or is_next(it, step) }
}

// A night can be recorded once its date has come, if the volunteer has one left to sleep, and has
// none on record that's later in that study or on that date in another. It can't finish the study
// ahead of a booking that has passed.
pub spec fn may_record(
  roster: Roster,
  id: EnrollmentId,
  date: Date,
  outcome: Outcome,
  today: Date,
) -> Bool {
  it = roster.enrollments.get(id) else return false
  steps = roster.studies[id.study].conditions.size
  not it.has_dropped_out
    and date <= today
    and (any step in 0..steps { not is_complete(it, step) })
    and (if would_finish(roster, id, outcome) and it.booking is some(booked) {
      not date < booked < today
    })
    and it.nights.all(night => night.date < date)
    and has_no_night_on(roster, id.code, date)
}

// A booking outlasts a night that's recorded if it's later, and that night doesn't finish the
// study.
pub spec fn booking_after_night(
  roster: Roster,
  id: EnrollmentId,
  date: Date,
  outcome: Outcome,
) -> Date? {
  booked = try roster.enrollments.get(id)?.booking
  if booked > date and not would_finish(roster, id, outcome) { booked } else { none }
}

// The volunteer hasn't slept that date in any study.
pub spec fn has_no_night_on(roster: Roster, code: Code, date: Date) -> Bool {
  every id, enrollment in roster.enrollments {
    if id.code == code { enrollment.nights.all(night => night.date != date) }
  }
}

// A night can be given another date that has come, and that the volunteer hasn't slept. It has to
// stay on the same side of each of their other nights in that study, and of its booking.
pub spec fn may_correct(
  roster: Roster,
  id: EnrollmentId,
  from: Date,
  to: Date,
  today: Date,
) -> Bool {
  roster.enrollments.get(id) is some(it)
    and it.nights.any(night => night.date == from)
    and to <= today
    and it.nights.all(night => night.date == from or (night.date < from) == (night.date < to))
    and (if it.booking is some(booked) { to < booked })
    and has_no_night_on(roster, id.code, to)
}

// Any completed night can be marked as spoiled.
pub spec fn may_spoil(roster: Roster, id: EnrollmentId, date: Date, today: Date) -> Bool {
  roster.enrollments.get(id) is some(it)
    and is_settled(it, today)
    and it.nights.any(night => night.date == date and night.outcome == :completed)
}

// An enrollment can only go if it has no night that was, or may have been, slept.
pub spec fn may_discard(enrollment: Enrollment, today: Date) -> Bool {
  enrollment.nights.is_empty() and is_settled(enrollment, today)
}

// Two studies have the same title, ignoring case and outer spaces.
pub spec fn share_title(roster: Roster, a: StudyId, b: StudyId) -> Bool {
  roster.studies.get(a) is some(first)
    and roster.studies.get(b) is some(second)
    and unicode.name_key(first.title) == unicode.name_key(second.title)
}

// No study but `own` has the title.
pub spec fn is_title_free(roster: Roster, title: Str, own: StudyId?) -> Bool {
  every id, it in roster.studies {
    id == own or unicode.name_key(it.title) != unicode.name_key(title)
  }
}

// A study keeps its conditions once anyone has joined, and places for those who are in it. Its
// title is the one that it had, or one that no other study has.
pub spec fn may_revise(roster: Roster, study: StudyId, revised: Study) -> Bool {
  roster.studies.get(study) is some(it)
    and (unicode.trim(revised.title) == unicode.trim(it.title)
      or is_title_free(roster, revised.title, study))
    and (revised.conditions == it.conditions
      or every id, _ in roster.enrollments { id.study != study })
    and every order in 0..it.order_count() {
      roster.filled(study, order) <= revised.places_per_order
    }
}

// The list has lost one copy of `item`, and nothing else.
pub spec fn removes_one<T: Equal>(before: [T], after: [T], item: T) -> Bool {
  any at, it in before { it == item and after == before[..at] + before[at + 1..] }
}

// Everyone but one volunteer can come just when they could before.
pub spec fn keeps_others_availability(before: Roster, after: Roster, code: Code) -> Bool {
  every other: Code {
    other == code or after.availability.get(other) == before.availability.get(other)
  }
}
