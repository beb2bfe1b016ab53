// Works out which dates a volunteer may sleep at the lab, given every study that they've joined,
// the lab's beds and when they can come.
import time { Date }
import ./beds
import ./changes
import ./refusal { Refusal }
import ./roster { EnrollmentId, Roster }
import ./study { Rest, StudyId }

// How far past today a date to suggest is looked for.
pub const days_searched = 730

// A night that's too close to another. `rest` is the gap that the two of them would need.
pub data Clash { study: StudyId, date: Date, is_booking: Bool, rest: Rest }

// A study's rest gap applies on both sides of each of its nights, whichever study the neighbor is
// in. So a date keeps the gaps if it's far enough, by both studies' rules, from each night that the
// volunteer has slept or booked. The booking that the date would replace doesn't count.
pub spec fn keeps_every_gap(roster: Roster, id: EnrollmentId, date: Date) -> Bool {
  every other, _ in roster.enrollments {
    if other.code == id.code { keeps_gaps_to(roster, id, date, other) }
  }
}

spec fn keeps_gaps_to(roster: Roster, id: EnrollmentId, date: Date, other: EnrollmentId) -> Bool {
  enrollment = roster.enrollments.get(other) else return true
  rests = (roster.studies[id.study].rest, roster.studies[other.study].rest)
  enrollment.nights.all(night => suits_both(date, night.date, rests))
    and (if other != id and enrollment.booking is some(booked) { suits_both(date, booked, rests) })
}

// The same, but for whichever night or booking of `id` has the date `replaced`.
spec fn keeps_gaps_but(
  roster: Roster,
  id: EnrollmentId,
  date: Date,
  other: EnrollmentId,
  replaced: Date?,
) -> Bool {
  enrollment = roster.enrollments.get(other) else return true
  rests = (roster.studies[id.study].rest, roster.studies[other.study].rest)
  enrollment.nights.all(
    night => (other == id and night.date == replaced) or suits_both(date, night.date, rests)
  )
    and (if enrollment.booking is some(booked) {
      (other == id and booked == replaced) or suits_both(date, booked, rests)
    })
}

spec fn suits_both(a: Date, b: Date, rests: (Rest, Rest)) -> Bool {
  nights_at_home = max(a.day_number() - b.day_number(), b.day_number() - a.day_number()) - 1
  nights_at_home >= rests.0 and nights_at_home >= rests.1
}

fn is_within(a: Date, b: Date, rest: Rest) -> Bool {
  (a.day_number() - b.day_number()).abs() <= rest
}

// Returns a slept or booked night that's too close to `date`, if there's one.
pub fn clash(roster: Roster, id: EnrollmentId, date: Date) -> Clash? {
  require roster.studies.has(id.study)
  claim (result is none) == keeps_every_gap(roster, id, date)

  clash_in_place_of(roster, id, date, roster.enrollments.get(id)?.booking)
}

// Does the same for a date that takes the place of `replaced`, which is the date of one of the
// enrollment's nights or of its booking. All the others count.
pub fn clash_in_place_of(roster: Roster, id: EnrollmentId, date: Date, replaced: Date?) -> Clash? {
  require roster.studies.has(id.study)
  claim (result is none) == every other, _ in roster.enrollments {
    if other.code == id.code { keeps_gaps_but(roster, id, date, other, replaced) }
  }

  for study_id, study in roster.studies {
    invariant every seen, _ in roster.studies {
      _rest.has(seen)
        or keeps_gaps_but(roster, id, date, EnrollmentId { ..id, study: seen }, replaced)
    }

    enrollment =
      roster.enrollments.get(EnrollmentId { study: study_id, code: id.code }) else continue
    rest = max(study.rest, roster.studies[id.study].rest)
    skipped = if study_id == id.study { replaced } else { none }
    near = enrollment.nights.last_where(
      night => night.date != skipped and is_within(date, night.date, rest)
    )
    if near is some(night) {
      return Clash { study: study_id, date: night.date, is_booking: false, rest }
    }

    if enrollment.booking is some(booked) and booked != skipped and is_within(date, booked, rest) {
      return Clash { study: study_id, date: booked, is_booking: true, rest }
    }
  }

  none
}

// Returns the enrollment's own booking if it's too close to `date`, which `clash` leaves out.
pub fn clash_with_booking(roster: Roster, id: EnrollmentId, date: Date) -> Clash? {
  claim (result is none)
    == if roster.enrollments.get(id)?.booking is some(booked) {
      suits_both(date, booked, (roster.studies[id.study].rest, 0))
    }

  booked = try roster.enrollments.get(id)?.booking
  rest = roster.studies[id.study].rest
  if not is_within(date, booked, rest) { return none }
  Clash { study: id.study, date: booked, is_booking: true, rest }
}

// Says whether a volunteer has a night left to book in a study.
pub spec fn can_book(roster: Roster, id: EnrollmentId, today: Date) -> Bool {
  roster.enrollments.get(id) is some(enrollment)
    and not enrollment.has_dropped_out
    and (any step in 0..roster.studies[id.study].conditions.size {
      not changes.is_complete(enrollment, step)
    })
    and (if enrollment.booking is some(booked) { booked >= today })
}

pub spec fn is_allowed(roster: Roster, id: EnrollmentId, date: Date, today: Date) -> Bool {
  can_book(roster, id, today)
    and date >= today
    and roster.enrollments[id].nights.all(night => night.date < date)
    and keeps_every_gap(roster, id, date)
    and beds.has_bed(roster, id.code, date)
    and beds.can_come(roster, id.code, date)
}

// Returns why no date at all can be booked, if that's so.
pub fn booking_bar(roster: Roster, id: EnrollmentId, today: Date) -> Refusal? {
  claim (result is none) == can_book(roster, id, today)

  enrollment = roster.enrollments.get(id) else return :not_enrolled
  if enrollment.has_dropped_out { return :not_enrolled }
  if roster.is_finished(id) { return :finished }

  // That night may have been slept, and moving it would forget its rest gap.
  if enrollment.booking is some(booked) and booked < today { return :booking_unsettled(booked) }
  none
}

// Returns why a date can't be the volunteer's next night in a study, or none if it can.
pub fn obstacle(roster: Roster, id: EnrollmentId, date: Date, today: Date) -> Refusal? {
  claim (result is none) == is_allowed(roster, id, date, today)

  if booking_bar(roster, id, today) is some(refusal) { return refusal }
  if date < today { return :in_the_past }
  if clash(roster, id, date) is some(found) { return :too_close(found) }
  if roster.enrollments[id].nights.any(night => night.date >= date) { return :before_last_night }
  beds.hindrances(roster, id.code, date).first()
}

// The date to suggest is the soonest that's allowed, unless that's more than 730 days off.
spec fn is_suggestion(roster: Roster, id: EnrollmentId, today: Date, answer: Date?) -> Bool {
  (if answer is some(date) {
    is_allowed(roster, id, date, today) and time.days_between(today, date) <= 730
  })
    and every other: Date {
      if is_allowed(roster, id, other, today) and time.days_between(today, other) <= 730 {
        answer is some(date) and date <= other
      }
    }
}

pub fn earliest(roster: Roster, id: EnrollmentId, today: Date) -> Date? {
  claim is_suggestion(roster, id, today, result)

  search(roster, id, today, [])
}

// Does the same for many enrollments, and counts each night's beds just once.
pub fn earliest_for_each(roster: Roster, ids: [EnrollmentId], today: Date) -> List<Date?> {
  claim result.size == ids.size
  claim every at, id in ids { is_suggestion(roster, id, today, result[at]) }

  is_packed = List.filled_by(days_searched + 1, ahead => {
    today.plus_days(ahead) is some(date) and beds.is_packed(roster, date)
  })

  ids.map(id => search(roster, id, today, is_packed))
}

// `is_packed` marks nights, counted from today, that are known to have no bed left.
fn search(roster: Roster, id: EnrollmentId, today: Date, is_packed: [Bool]) -> Date? {
  proved require every ahead, is_known in is_packed {
    if is_known and today.plus_days(ahead) is some(date) { beds.is_packed(roster, date) }
  }

  claim is_suggestion(roster, id, today, result)

  if booking_bar(roster, id, today) is not none { return none }
  own = roster.enrollments[id].booking.map(booked => time.days_between(today, booked))
  availability = roster.availability_of(id.code)
  for ahead in 0..=days_searched {
    invariant every other: Date {
      if is_allowed(roster, id, other, today) { time.days_between(today, other) >= ahead }
    }

    if is_packed.get(ahead) == true and ahead != own {
      proof packed_night_is_refused(roster, id, today, ahead)
      continue
    }

    date = try today.plus_days(ahead)
    if availability.allows(date) and obstacle(roster, id, date, today) is none { return date }
  }

  none
}

// A night with no bed left is allowed only to a booking that already has one of them.
proof fn packed_night_is_refused(roster: Roster, id: EnrollmentId, today: Date, ahead: Int) {
  require roster.enrollments.has(id)
  require if today.plus_days(ahead) is some(date) {
    beds.is_packed(roster, date) and roster.enrollments[id].booking != date
  }

  claim every other: Date {
    if time.days_between(today, other) == ahead { not is_allowed(roster, id, other, today) }
  }

  if today.plus_days(ahead) is some(date) {
    prove if beds.takes_bed(roster, id.code, date) { not keeps_every_gap(roster, id, date) }
    prove not is_allowed(roster, id, date, today)
    prove every other: Date {
      if time.days_between(today, other) == ahead { other == date }
    }
  }
}
