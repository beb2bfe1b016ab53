// Replaces a volunteer who leaves a study with a reserve. It's a dropout, an enrollment and a
// booking in one, so it has to keep the rules of each.
import time { Date }
import ./rest
import ./roster { EnrollmentId, Refusal, Roster }
import ./volunteer { Code }

// What a leaver hands over to their reserve.
pub data Place { order: Size, date: Date? }

// What the form says will happen. With `is_new`, the reserve is added to the register.
pub data Plan { leaver: EnrollmentId, reserve: Code, is_new: Bool, place: Place }

// Fails if nobody could replace this volunteer.
pub fn place_of(roster: Roster, leaver: EnrollmentId, today: Date) -> Place fails Refusal {
  enrollment = roster.enrollments.get(leaver) else fail Refusal.not_enrolled
  if rest.booking_bar(roster, leaver, today) is some(refusal) { fail refusal }
  Place { order: enrollment.order, date: enrollment.booking }
}

// Carries out the whole plan, or none of it. The roster may have changed since the plan was made.
pub fn apply(edit roster: Roster, plan: Plan, today: Date) fails Refusal {
  if place_of(roster, plan.leaver, today) != plan.place { fail Refusal.plan_outdated }
  if roster.volunteers.has(plan.reserve) == plan.is_new { fail Refusal.plan_outdated }
  if plan.reserve == plan.leaver.code { fail Refusal.already_enrolled }

  reserve = EnrollmentId { study: plan.leaver.study, code: plan.reserve }
  var after = copy roster
  after.drop_out(plan.leaver, today)
  if plan.is_new { after.add_volunteer(plan.reserve, "") }
  enroll_in(edit after, reserve, plan.place.order)
  if plan.place.date is some(date) {
    after.book(reserve, date, today) catch why { fail Refusal.date_not_allowed(date, why) }
  }

  roster = after
}

// Enrolls a reserve, if enrolling can give them `order`.
fn enroll_in(edit roster: Roster, id: EnrollmentId, order: Size) fails Refusal {
  if roster.enrollments.get(id) is some(before) {
    if not before.has_dropped_out { fail Refusal.already_enrolled }
    if before.has_started() {
      if before.order != order { fail Refusal.order_fixed }
      if roster.is_finished(id) { fail Refusal.reserve_finished }
      _ = roster.enroll(id, 0)
      return
    }
  }

  // A tie between the least filled orders goes to this one, in place of a random draw.
  draw = roster.least_filled(id.study).find(order) else fail Refusal.not_least_filled(order)
  _ = roster.enroll(id, draw)
}
