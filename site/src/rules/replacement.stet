// Replaces a volunteer who leaves a study with a reserve. It's a dropout, an enrollment and a
// booking in one, so it has to keep the rules of each.
import time { Date }
import ./beds
import ./changes
import ./refusal { Refusal }
import ./rest
import ./roster { EnrollmentId, Roster }
import ./volunteer { Code }

// What a leaver hands over to their reserve.
pub data Place { order: Size, date: Date? }

// What the form says will happen. With `is_new`, the reserve is added to the register.
pub data Plan { leaver: EnrollmentId, reserve: Code, is_new: Bool, place: Place }

// The plan describes the register as it is, and the leaver has a night left and none to settle.
spec fn is_current(roster: Roster, plan: Plan, today: Date) -> Bool {
  rest.can_book(roster, plan.leaver, today)
    and roster.enrollments[plan.leaver].order == plan.place.order
    and roster.enrollments[plan.leaver].booking == plan.place.date
    and plan.is_new == not roster.volunteers.has(plan.reserve)
}

// A newcomer may have an order that's among the least filled once the leaver has gone. A dropout
// who has slept a night may have only their own, and needs a night left.
spec fn may_take_order(roster: Roster, id: EnrollmentId, order: Size) -> Bool {
  study = roster.studies[id.study]
  not changes.is_in(roster, id)
    and if roster.enrollments.get(id) is some(it) and not it.nights.is_empty() {
      it.order == order
        and any step in 0..study.conditions.size { not changes.is_complete(it, step) }
    } else {
      every other in 0..study.order_count() {
        roster.filled(id.study, order) - 1 <= roster.filled(id.study, other)
      }
    }
}

// The leaver's bed is free, unless they're also in the lab that night for another study.
spec fn may_take_date(roster: Roster, leaver: EnrollmentId, id: EnrollmentId, date: Date) -> Bool {
  (if roster.enrollments.get(id) is some(it) { it.nights.all(night => night.date < date) })
    and rest.keeps_every_gap(roster, id, date)
    and beds.can_come(roster, id.code, date)
    and (if roster.lab.beds_on(date) is some(limit) {
      roster.volunteers.keys().count(code => code != id.code and stays(roster, leaver, code, date))
        < limit
    })
}

// A volunteer takes a bed on the date, other than by the booking that the leaver gives up.
spec fn stays(roster: Roster, leaver: EnrollmentId, code: Code, date: Date) -> Bool {
  any id, it in roster.enrollments {
    id.code == code
      and ((id != leaver and it.booking == date) or any night in it.nights { night.date == date })
  }
}

spec fn keeps_settings(before: Roster, after: Roster) -> Bool {
  identical(after.studies, before.studies)
    and identical(after.lab, before.lab)
    and identical(after.availability, before.availability)
}

// Fails if nobody could replace this volunteer.
pub fn place_of(roster: Roster, leaver: EnrollmentId, today: Date) -> Place fails Refusal {
  claim succeeds == rest.can_book(roster, leaver, today)
  claim if succeeds {
    result.order == roster.enrollments[leaver].order
      and result.date == roster.enrollments[leaver].booking
  }

  enrollment = roster.enrollments.get(leaver) else fail Refusal.not_enrolled
  if rest.booking_bar(roster, leaver, today) is some(refusal) { fail refusal }
  Place { order: enrollment.order, date: enrollment.booking }
}

// Carries out the whole plan, or none of it. The roster may have changed since the plan was made.
pub fn apply(edit roster: Roster, plan: Plan, today: Date) fails Refusal {
  spec id = EnrollmentId { study: plan.leaver.study, code: plan.reserve }
  claim succeeds
    == (is_current(old roster, plan, today)
      and may_take_order(old roster, id, plan.place.order)
      and (if plan.place.date is some(date) { may_take_date(old roster, plan.leaver, id, date) }))

  // It does what the plan says, or changes nothing at all.
  claim if fails { identical(roster, old roster) }
  claim if succeeds {
    roster.enrollments.get(plan.leaver) is some(left)
      and left.has_dropped_out
      and left.booking is none
  }

  claim if succeeds {
    changes.is_in(roster, id)
      and roster.enrollments[id].order == plan.place.order
      and roster.enrollments[id].booking == plan.place.date
      and roster.volunteers.get(plan.reserve) == (old roster.volunteers.get(plan.reserve) else "")
  }

  // It changes nothing for anyone else, or in another study.
  claim every other: EnrollmentId {
    other == plan.leaver
      or other == id
      or roster.enrollments.get(other) == old roster.enrollments.get(other)
  }

  claim every code: Code {
    code == plan.reserve or roster.volunteers.get(code) == old roster.volunteers.get(code)
  }

  claim keeps_settings(old roster, roster)

  // The leaver keeps their nights, and the reserve has none but their own.
  claim changes.keeps_nights(old roster, roster)

  // It's no way round the rules on orders, rest gaps, beds or a night that may have been slept.
  claim every other, before in old roster.enrollments {
    if other == plan.leaver or not before.nights.is_empty() {
      roster.enrollments.get(other)?.order == before.order
    }
  }

  claim if succeeds {
    every order: Size {
      roster.filled(id.study, order) == old roster.filled(id.study, order)
    }
  }

  claim if succeeds and plan.place.date is some(date) { rest.is_allowed(roster, id, date, today) }
  claim changes.keeps_passed_bookings(old roster, roster, today)

  if place_of(roster, plan.leaver, today) != plan.place { fail Refusal.plan_outdated }
  if roster.volunteers.has(plan.reserve) == plan.is_new { fail Refusal.plan_outdated }

  reserve = EnrollmentId { study: plan.leaver.study, code: plan.reserve }
  var after = copy roster
  swap(edit after, plan.leaver, reserve, today)
  if plan.place.date is some(date) {
    proof date_carries_over(roster, after, plan.leaver, reserve, date, today)
    after.book(reserve, date, today) catch why { fail Refusal.date_not_allowed(date, why) }
    prove is_swapped(roster, after, plan.leaver, reserve)
    proof date_carries_over(roster, after, plan.leaver, reserve, date, today)
  }

  roster = after
}

// Drops the leaver out, and gives the reserve their order. It may fail partway.
fn swap(edit roster: Roster, leaver: EnrollmentId, id: EnrollmentId, today: Date) fails Refusal {
  proved require rest.can_book(roster, leaver, today) and id.study == leaver.study
  claim succeeds == may_take_order(old roster, id, old roster.enrollments[leaver].order)
  claim if succeeds { is_swapped(old roster, roster, leaver, id) }
  claim if succeeds {
    roster.enrollments[id].booking is none and rest.can_book(roster, id, today)
  }

  claim if succeeds {
    every order: Size {
      roster.filled(id.study, order) == old roster.filled(id.study, order)
    }
  }

  if id == leaver { fail Refusal.already_enrolled }
  order = copy roster.enrollments[leaver].order
  roster.drop_out(leaver, today)
  if not roster.volunteers.has(id.code) { roster.add_volunteer(id.code, "") }
  enroll_in(edit roster, id, order)
}

// All that a replacement does, apart from the reserve's booking.
spec fn is_swapped(before: Roster, after: Roster, leaver: EnrollmentId, id: EnrollmentId) -> Bool {
  id.study == leaver.study
    and id.code != leaver.code
    and changes.is_in(before, leaver)
    and not changes.is_in(before, id)
    and after.enrollments.get(leaver) is some(left)
    and left.has_dropped_out
    and left.order == before.enrollments[leaver].order
    and changes.is_in(after, id)
    and after.enrollments[id].order == left.order
    and changes.keeps_nights(before, after)
    and keeps_settings(before, after)
    and (every other: EnrollmentId {
      other == leaver
        or other == id
        or after.enrollments.get(other) == before.enrollments.get(other)
    })
    and after.volunteers.get(id.code) == (before.volunteers.get(id.code) else "")
    and (every code: Code {
      code == id.code or after.volunteers.get(code) == before.volunteers.get(code)
    })
    and after.volunteers.keys()
      == before.volunteers.keys() + if before.volunteers.has(id.code) { [] } else { [id.code] }
}

// A date is allowed for the reserve afterward exactly when they could take it over before.
proof fn date_carries_over(
  before: Roster,
  after: Roster,
  leaver: EnrollmentId,
  id: EnrollmentId,
  date: Date,
  today: Date,
) {
  require is_swapped(before, after, leaver, id)
  require rest.can_book(after, id, today) and date >= today
  claim rest.is_allowed(after, id, date, today) == may_take_date(before, leaver, id, date)

  prove rest.keeps_every_gap(after, id, date) == rest.keeps_every_gap(before, id, date)
  prove every code: Code {
    code == id.code or beds.takes_bed(after, code, date) == stays(before, leaver, code, date)
  }

  prove after.volunteers.count((code, _) => code != id.code and beds.takes_bed(after, code, date))
    == after.volunteers.keys().count(code => code != id.code and stays(before, leaver, code, date))
}

// Enrolls a reserve, if enrolling can give them `order`.
fn enroll_in(edit roster: Roster, id: EnrollmentId, order: Size) fails Refusal {
  proved require roster.volunteers.has(id.code)
  proved require roster.studies.get(id.study) is some(it) and order < it.order_count()
  proved require roster.filled(id.study, order) < roster.studies[id.study].places_per_order
  claim succeeds
    == (not changes.is_in(old roster, id)
      and if old roster.enrollments.get(id) is some(it) and not it.nights.is_empty() {
        it.order == order and not old roster.is_finished(id)
      } else {
        changes.is_least_filled(old roster, id.study, order)
      })

  claim if succeeds {
    changes.is_in(roster, id)
      and roster.enrollments[id].order == order
      and roster.enrollments[id].booking is none
  }

  claim changes.touches_only(old roster, roster, id)
  claim changes.keeps_nights(old roster, roster)
  claim identical(roster.volunteers, old roster.volunteers)
  claim keeps_settings(old roster, roster)
  claim if succeeds {
    every other: Size {
      roster.filled(id.study, other)
        == old roster.filled(id.study, other) + (if other == order { 1 } else { 0 })
    }
  }

  if roster.enrollments.get(id) is some(before) {
    if not before.has_dropped_out { fail Refusal.already_enrolled }
    if before.has_started() {
      if before.order != order { fail Refusal.order_fixed }
      if roster.is_finished(id) { fail Refusal.reserve_finished }
      _ = roster.enroll(id, 0)
      return
    }
  }

  // A tie between the least filled orders goes to this one, in place of a random draw.
  draw = roster.least_filled(id.study).find(order) else fail Refusal.not_least_filled(order)
  _ = roster.enroll(id, draw)
}
