// The register of volunteers, studies, enrollments and beds. Other files can read it, but can
// change it only through the methods here, which have to keep its claims true.
import json { Json }
import time { Date }
import unicode
import ./availability { Absence, Availability, DaysOff }
import ./beds
import ./changes
import ./enrollment { Enrollment, Night, Outcome }
import ./lab { BedRange, Lab, WeekBeds }
import ./refusal { Refusal }
import ./rest
import ./study { Study, StudyId }
import ./volunteer { Code }

pub data EnrollmentId { study: StudyId, code: Code }

pub type Roster {
  // Each volunteer has a note, such as "Weekends only".
  pub readonly volunteers: Map<Code, Text> = Map(),
  pub readonly studies: Map<StudyId, Study> = Map(),
  pub readonly enrollments: Map<EnrollmentId, Enrollment> = Map(),
  pub readonly lab: Lab = Lab {},
  // A volunteer who isn't here can always come.
  pub readonly availability: Map<Code, Availability> = Map(),
  next_study_id: Int = 1,
}
  claim every code, _ in @availability { @volunteers.has(code) }
  claim every id, _ in @studies { Int(id) < @next_study_id }
  claim every id, enrollment in @enrollments {
    @volunteers.has(id.code)
      and @studies.get(id.study) is some(study)
      and enrollment.order < study.order_count()
      and (enrollment.booking is none or enrollment.next_step() < study.night_count())
      and enrollment.nights.all(night => night.step < study.night_count())
  }
  // No order has more volunteers than places.
  // allow(slow-guard): A sleep center has tens of studies, and some hundreds of enrollments.
  claim every study_id, study in @studies {
    every order in 0..study.order_count() {
      count_filled(@enrollments, study_id, order) <= study.places_per_order
    }
  }
  // Nobody has slept in two studies on one date, or is booked for two.
  // allow(slow-guard): As above.
  claim every id, enrollment in @enrollments {
    every study, _ in @studies {
      if study != id.study and @enrollments.get(EnrollmentId { ..id, study }) is some(other) {
        enrollment.nights.all(night => other.nights.all(it => it.date != night.date))
          and (enrollment.booking is none or enrollment.booking != other.booking)
      }
    }
  }
  // A volunteer's order is fixed once their first night is done, and so are the conditions that it
  // stands for. Nor is a night ever given another condition, or forgotten, since later nights have
  // to keep their distance.
  claim every method {
    every id, before in old @enrollments {
      if before.has_started() {
        @enrollments.get(id) is some(after)
          and after.order == before.order
          and @studies[id.study].conditions == old @studies[id.study].conditions
          and after.nights.size >= before.nights.size
          and every at, night in before.nights { after.nights[at].step == night.step }
      }
    }
  }

  // Nothing turns a spoiled night into a completed one.
  claim every method {
    every id, before in old @enrollments {
      every at, night in before.nights {
        if night.outcome == :spoiled { @enrollments[id].nights[at].outcome == :spoiled }
      }
    }
  }

  // Only a correction changes a night's date, or anything about one that's spoiled.
  claim every method except [correct_date] {
    every id, before in old @enrollments {
      every at, night in before.nights {
        @enrollments[id].nights[at].date == night.date
          and (if night.outcome == :spoiled { @enrollments[id].nights.get(at) == night })
      }
    }
  }

  // What's been written about a night can be added to, and is never lost.
  claim every method {
    every id, before in old @enrollments {
      every at, night in before.nights { @enrollments[id].nights[at].note.starts_with(night.note) }
    }
  }

  // No two studies come to share a title. An older register may have a pair that already does.
  claim every method {
    every id, _ in @studies {
      every other, _ in @studies {
        if id != other and changes.share_title(self, id, other) {
          changes.share_title(old self, id, other)
        }
      }
    }
  }

  // A change that's refused leaves everything as it was.
  claim every pub method {
    if fails { identical(self, old self) }
  }

  // Each part of the record can only be changed by the methods that are named for it here, and
  // their own claims say how. A method that's added later has to leave them all alone.
  claim every pub method except [enroll, move] { changes.gives_no_order(old self, self) }
  claim every pub method except [enroll, drop_out, remove_volunteer, remove_study] {
    changes.keeps_members(old self, self)
  }
  claim every pub method except [record, spoil, correct_date] {
    changes.keeps_nights(old self, self)
  }
  claim every pub method except [book] { changes.books_nothing(old self, self) }
  // Each of these but cancel_booking claims `keeps_passed_bookings`, as must any that joins them.
  claim every pub method except [
    book,
    cancel_booking,
    drop_out,
    record,
    remove_volunteer,
    remove_study,
  ] { changes.keeps_bookings(old self, self) }
  claim every pub method except [add_study, revise_study, remove_study] {
    identical(@studies, old @studies)
  }
  claim every pub method except [add_volunteer, set_note, remove_volunteer] {
    identical(@volunteers, old @volunteers)
  }
  claim every pub method except [set_weekday_beds, add_bed_range, remove_bed_range] {
    identical(@lab, old @lab)
  }
  claim every pub method except [set_days_off, add_absence, remove_absence, remove_volunteer] {
    identical(@availability, old @availability)
  }

pub Roster is Json

pub fn Roster.new() -> Roster { Roster {} }

pub fn Roster.study(self, id: StudyId) -> read Study {
  @studies.get(id) else fail Refusal.not_found
}

pub fn Roster.add_volunteer(edit self, code: Code, note: Str) {
  claim fails == old @volunteers.has(code)
  claim if succeeds { @volunteers.get(code) == note }
  claim every other: Code {
    other == code or @volunteers.get(other) == old @volunteers.get(other)
  }

  if @volunteers.has(code) { fail Refusal.code_taken }
  @volunteers[code] = note
}

// `seen` is the note that was edited, so that one which has been saved since isn't overwritten.
pub fn Roster.set_note(edit self, code: Code, seen: Str, note: Str) {
  claim succeeds == (old @volunteers.get(code) == seen)
  claim if succeeds { @volunteers.get(code) == note }
  claim every other: Code {
    other == code or @volunteers.get(other) == old @volunteers.get(other)
  }

  if not @volunteers.has(code) { fail Refusal.not_found }
  if @volunteers[code] != seen { fail Refusal.edited_meanwhile }
  @volunteers[code] = note
}

// A booking whose date has passed may have been slept, so it mustn't just disappear.
fn check_settled(enrollment: Enrollment, today: Date) {
  if enrollment.booking is some(booked) and booked < today {
    fail Refusal.booking_unsettled(booked)
  }
}

pub fn Roster.remove_volunteer(edit self, code: Code, today: Date) {
  claim changes.keeps_passed_bookings(old self, self, today)
  claim succeeds == every id, it in old @enrollments {
    if id.code == code { changes.may_discard(it, today) }
  }

  claim if succeeds { not @volunteers.has(code) }
  claim changes.keeps_others_availability(old self, self, code)
  claim every other: Code {
    other == code or @volunteers.get(other) == old @volunteers.get(other)
  }

  claim every id, it in old @enrollments { id.code == code or @enrollments.get(id) == it }

  if @enrollments.any((id, it) => id.code == code and it.has_started()) { fail Refusal.has_nights }
  for id, enrollment in @enrollments {
    if id.code == code { check_settled(enrollment, today) }
  }

  @enrollments.retain((id, _) => id.code != code)
  @availability.retain((other, _) => other != code)
  @volunteers.retain((other, _) => other != code)
}

// Refuses a title that any study but `own` has.
fn Roster.check_title(self, title: Str, own: StudyId?) {
  key = unicode.name_key(title)
  if @studies.any((id, study) => id != own and unicode.name_key(study.title) == key) {
    fail Refusal.title_taken
  }
}

pub fn Roster.add_study(edit self, study: Study) -> StudyId {
  claim succeeds == changes.is_title_free(old self, study.title, none)
  claim if succeeds {
    not old @studies.has(result) and @studies.get(result) == study
  }

  claim if succeeds {
    every other: StudyId {
      other == result or @studies.get(other) == old @studies.get(other)
    }
  }

  @check_title(study.title, none)
  id = StudyId(@next_study_id)
  @next_study_id += 1
  @studies[id] = study
  id
}

// Changes a study's settings. Its conditions can only change until someone has joined. `seen` is
// the study that was edited, so that settings which have been saved since aren't overwritten.
pub fn Roster.revise_study(edit self, id: StudyId, seen: Study, revised: Study) {
  claim succeeds == (old @studies.get(id) == seen and changes.may_revise(old self, id, revised))
  claim if succeeds { @studies.get(id) == revised }
  claim every other: StudyId {
    other == id or @studies.get(other) == old @studies.get(other)
  }

  if @study(id) != seen { fail Refusal.edited_meanwhile }
  if revised.conditions != seen.conditions and @has_members(id) { fail Refusal.conditions_fixed }

  // An older register may have two studies of one title, and each can keep it.
  if unicode.trim(revised.title) != unicode.trim(seen.title) { @check_title(revised.title, id) }

  needed = @fill_counts(id).max() else 0
  if revised.places_per_order < needed { fail Refusal.too_few_places(needed) }
  @studies[id] = revised
}

pub fn Roster.has_members(self, study: StudyId) -> Bool {
  @enrollments.any((id, _) => id.study == study)
}

pub fn Roster.remove_study(edit self, study: StudyId, today: Date) {
  claim changes.keeps_passed_bookings(old self, self, today)
  claim succeeds == every id, it in old @enrollments {
    if id.study == study { changes.may_discard(it, today) }
  }

  claim if succeeds { not @studies.has(study) }
  claim every other: StudyId {
    other == study or @studies.get(other) == old @studies.get(other)
  }

  claim every id, it in old @enrollments { id.study == study or @enrollments.get(id) == it }

  if @enrollments.any((id, it) => id.study == study and it.has_started()) {
    fail Refusal.has_nights
  }

  for id, enrollment in @enrollments {
    if id.study == study { check_settled(enrollment, today) }
  }

  @enrollments.retain((id, _) => id.study != study)
  @studies.retain((id, _) => id != study)
}

fn count_filled(enrollments: Map<EnrollmentId, Enrollment>, study: StudyId, order: Size) -> Size {
  enrollments.count((id, enrollment) => id.study == study and enrollment.fills(order))
}

// Returns how many volunteers are in one of a study's orders. Dropouts aren't counted.
pub fn Roster.filled(self, study: StudyId, order: Size) -> Size {
  claim result == @enrollments.count(
    (id, it) => id.study == study and it.order == order and not it.has_dropped_out
  )

  count_filled(@enrollments, study, order)
}

// Returns the same for each of its orders.
pub fn Roster.fill_counts(self, study: StudyId) -> List<Size> {
  claim result.size == (@studies.get(study)?.order_count() else 0)
  claim every order, count in result { count == @filled(study, order) }

  order_count = @studies.get(study)?.order_count() else 0
  List.filled_by(order_count, order => @filled(study, order))
}

// Returns the orders that have the fewest volunteers.
pub fn Roster.least_filled(self, study: StudyId) -> List<Size> {
  spec count = @studies.get(study)?.order_count() else 0
  claim result.is_empty() == (count == 0)
  claim every order in result {
    order < count and every other in 0..count { @filled(study, order) <= @filled(study, other) }
  }

  claim every order in 0..count {
    if changes.is_least_filled(self, study, order) { result.has(order) }
  }

  counts = @fill_counts(study)
  fewest = counts.min() else return []
  var orders = List<Size>()
  for order, filled in counts {
    invariant orders.is_empty() == not counts[..order].has(fewest)

    if filled == fewest { orders.push(order) }
  }

  orders
}

// Gives a volunteer a place in a study, and returns its order. `draw` is a random number, which
// settles a tie between orders. A dropout who has slept a night goes back to the order they had.
pub fn Roster.enroll(edit self, id: EnrollmentId, draw: Size) -> Size {
  spec is_newcomer = old @enrollments.get(id)?.nights.is_empty() else true
  claim if succeeds { changes.is_in(self, id) and @enrollments[id].order == result }
  claim changes.touches_only(old self, self, id)
  claim if succeeds { @enrollments[id].booking is none }
  claim if succeeds {
    every order: Size {
      @filled(id.study, order) == old @filled(id.study, order) + if order == result { 1 } else { 0 }
    }
  }

  // A draw that's a position among the least filled orders picks that one.
  claim if succeeds and is_newcomer and old @least_filled(id.study).get(draw) is some(drawn) {
    result == drawn
  }

  // Joining again is no way to draw another order.
  claim if changes.is_in(old self, id) { fails }

  // A dropout who has slept a night is taken back exactly when their own order has room.
  claim if old @enrollments.get(id) is some(before) and before.has_dropped_out and not is_newcomer {
    succeeds == (old @filled(id.study, before.order) < @studies[id.study].places_per_order)
  }

  // A newcomer always gets one of the least filled orders.
  claim if succeeds and is_newcomer {
    every other in 0..@studies[id.study].order_count() {
      old @filled(id.study, result) <= old @filled(id.study, other)
    }
  }

  // A newcomer is only turned away if every place is taken.
  claim if fails
      and old @volunteers.has(id.code)
      and is_newcomer
      and (old @enrollments.get(id)?.has_dropped_out else true)
      and @studies.get(id.study) is some(study) {
    every order in 0..study.order_count() { @filled(id.study, order) == study.places_per_order }
  }

  study = copy @study(id.study)
  if not @volunteers.has(id.code) { fail Refusal.not_found }
  if @enrollments.get(id) is some(before) {
    if not before.has_dropped_out { fail Refusal.already_enrolled }
    if before.has_started() { return @come_back(id) }
  }

  choices = @least_filled(id.study)
  order = choices[draw % choices.size]
  if @filled(id.study, order) >= study.places_per_order { fail Refusal.study_full }
  @enrollments[id] = Enrollment(order)
  order
}

fn Roster.come_back(edit self, id: EnrollmentId) -> Size {
  order = @enrollments[id].order
  if @filled(id.study, order) >= @study(id.study).places_per_order { fail Refusal.order_full }
  @enrollments[id].come_back()
  order
}

// Returns an enrollment, unless its volunteer has dropped out.
fn Roster.active(self, id: EnrollmentId) -> read Enrollment {
  enrollment = @enrollments.get(id) else fail Refusal.not_enrolled
  if enrollment.has_dropped_out { fail Refusal.not_enrolled }
  enrollment
}

// Reopens the volunteer's place. Their nights stay on record, and still need their rest gaps.
pub fn Roster.drop_out(edit self, id: EnrollmentId, today: Date) {
  claim changes.keeps_passed_bookings(old self, self, today)
  claim succeeds
    == (changes.is_in(old self, id) and changes.is_settled(old @enrollments[id], today))
  claim if succeeds { @enrollments.get(id) is some(now) and now.has_dropped_out }
  claim changes.touches_only(old self, self, id)
  claim if succeeds {
    @filled(id.study, @enrollments[id].order) == old @filled(id.study, @enrollments[id].order) - 1
  }

  claim every order: Size {
    if succeeds and order != @enrollments[id].order {
      @filled(id.study, order) == old @filled(id.study, order)
    }
  }

  check_settled(@active(id), today)
  @enrollments[id].drop_out()
}

// Returns the orders that a volunteer could move to without making the study less even. There are
// none once their first night's date has come, since it may be done and just not recorded yet.
pub fn Roster.emptier_orders(self, id: EnrollmentId, today: Date) -> List<Size> {
  claim every order: Size {
    result.has(order) == changes.may_move(self, id, order, today)
  }

  enrollment = @enrollments.get(id) else return []
  if enrollment.has_started() or enrollment.has_dropped_out { return [] }
  if enrollment.booking is some(booked) and booked <= today { return [] }
  own_count = @filled(id.study, enrollment.order)
  @least_filled(id.study).filter(order => @filled(id.study, order) < own_count)
}

pub fn Roster.move(edit self, id: EnrollmentId, order: Size, today: Date) {
  claim succeeds == changes.may_move(old self, id, order, today)
  claim if succeeds { @enrollments[id].order == order }
  claim changes.touches_only(old self, self, id)

  // Nobody is moved who may already have slept under their old order's first condition.
  claim if succeeds and old @enrollments[id].booking is some(booked) { booked > today }

  // A move is no way round the rule for newcomers.
  claim if succeeds {
    every other in 0..@studies[id.study].order_count() {
      old @filled(id.study, order) <= old @filled(id.study, other)
    }
  }

  // Nor does it leave a study less even: the new order ends up no fuller than the old one was.
  claim if succeeds {
    @filled(id.study, @enrollments[id].order) <= old @filled(id.study, @enrollments[id].order)
  }

  if @active(id).has_started() { fail Refusal.order_fixed }
  if @active(id).booking is some(booked) and booked <= today {
    fail Refusal.booking_unsettled(booked)
  }

  if not @emptier_orders(id, today).has(order) { fail Refusal.order_not_emptier }
  @enrollments[id].move_to(order)
}

pub fn Roster.is_finished(self, id: EnrollmentId) -> Bool {
  // It takes a completed night for each condition, however many were spoiled.
  claim result
    == (@enrollments.get(id) is some(it)
      and every step in 0..@studies[id.study].conditions.size { changes.is_complete(it, step) })

  enrollment = @enrollments.get(id) else return false
  prove not changes.is_complete(enrollment, enrollment.next_step())
  enrollment.next_step() >= @studies[id.study].night_count()
}

// Books the volunteer's next night in a study, in place of any booking that they have there.
pub fn Roster.book(edit self, id: EnrollmentId, date: Date, today: Date) {
  claim changes.keeps_passed_bookings(old self, self, today)
  claim succeeds == rest.is_allowed(old self, id, date, today)
  claim if succeeds { @enrollments[id].booking == date }
  claim changes.touches_only(old self, self, id)

  // Nobody is booked for a night on which they're already at the lab for another study.
  claim every other, enrollment in @enrollments {
    if succeeds and other.code == id.code and other != id {
      enrollment.booking != date and enrollment.nights.all(night => night.date != date)
    }
  }

  // Nor does a booking leave more volunteers in the lab than it has beds.
  claim if succeeds and @lab.beds_on(date) is some(limit) {
    @volunteers.count((code, _) => beds.takes_bed(self, code, date)) <= limit
  }

  if rest.obstacle(self, id, date, today) is some(refusal) { fail refusal }
  @enrollments[id].book(date)
}

pub fn Roster.cancel_booking(edit self, id: EnrollmentId) {
  claim succeeds == changes.is_in(old self, id)
  claim if succeeds { @enrollments[id].booking is none }
  claim changes.touches_only(old self, self, id)

  _ = @active(id)
  @enrollments[id].cancel_booking()
}

fn Roster.check_not_slept(self, code: Code, date: Date) {
  claim succeeds == changes.has_no_night_on(self, code, date)

  for id, enrollment in @enrollments {
    if id.code == code and enrollment.nights.any(night => night.date == date) {
      fail Refusal.slept_elsewhere(id.study)
    }
  }
}

// Records a night that was slept. One that broke a rest gap is taken too: it has happened, and
// later suggestions are only safe if they know of it.
pub fn Roster.record(
  edit self,
  id: EnrollmentId,
  date: Date,
  outcome: Outcome,
  note: Str,
  today: Date,
) {
  claim changes.keeps_passed_bookings(old self, self, today)
  claim succeeds == changes.may_record(old self, id, date, outcome, today)
  claim changes.touches_only(old self, self, id)

  // The night is added under the first condition that isn't complete, and no other is altered.
  claim if succeeds {
    @enrollments[id].nights
      == old @enrollments[id].nights
        + [Night { date, step: old @enrollments[id].next_step(), outcome, note }]
  }

  // It settles a booking for that date or an earlier one. A later one stands, if a night is left.
  claim if succeeds {
    @enrollments[id].booking == changes.booking_after_night(old self, id, date, outcome)
  }

  claim if succeeds {
    @is_finished(id) == changes.would_finish(old self, id, outcome)
  }

  // A spoiled night never counts as complete, and so never finishes anyone's study.
  claim if succeeds {
    @enrollments[id].completed_count()
      == old @enrollments[id].completed_count() + if outcome == :completed { 1 } else { 0 }
  }

  claim if succeeds and outcome == :spoiled { not @is_finished(id) }

  if @active(id).nights.any(night => night.date >= date) { fail Refusal.before_last_night }
  if @is_finished(id) { fail Refusal.finished }
  if date > today { fail Refusal.in_the_future }
  @check_not_slept(id.code, date)

  night_count = @studies[id.study].night_count()
  edit enrollment = @enrollments[id]

  // Finishing cancels a later booking, which may have been slept if it has passed.
  next = enrollment.next_step()
  is_last = outcome == :completed
    and every step in 0..night_count { step == next or enrollment.has_completed(step) }
  if is_last and enrollment.booking is some(booked) and booked > date {
    check_settled(enrollment, today)
  }

  // The claims have their own terms for `is_last`, which agree with the code's.
  prove every step in 0..night_count { changes.is_next(enrollment, step) == (step == next) }
  prove every step in 0..night_count {
    changes.is_complete(enrollment, step) == enrollment.has_completed(step)
  }

  spec was_booked = enrollment.booking
  enrollment.record(date, outcome, note)

  // A booking that's now settled has this night in its place, as `keeps_passed_bookings` asks.
  prove enrollment.nights[enrollment.nights.size - 1].date == date
  prove if was_booked is some(it) and it <= date {
    enrollment.nights.any(night => night.date >= it)
  }

  if is_last { enrollment.cancel_booking() }

  // The volunteer has finished exactly if that was their last night. So any booking that's left is
  // the one that they had, and has a night to be for.
  prove (enrollment.next_step() >= night_count) == is_last
  prove enrollment.booking is none or (not is_last and identical(enrollment.booking, was_booked))
}

// Marks the completed night of `date` as spoiled, whatever has been slept since.
pub fn Roster.spoil(edit self, id: EnrollmentId, date: Date, reason: Str, today: Date) {
  claim succeeds == changes.may_spoil(old self, id, date, today)
  claim changes.touches_only(old self, self, id)

  // The night of that date is marked, and no other is added or altered.
  claim if succeeds {
    @enrollments[id].nights.size == old @enrollments[id].nights.size
      and every at, night in old @enrollments[id].nights {
        @enrollments[id].nights[at]
          == if night.date == date { night.spoiled(reason) } else { night }
      }
  }

  claim if succeeds {
    @enrollments[id].completed_count() == old @enrollments[id].completed_count() - 1
  }

  enrollment = @enrollments.get(id) else fail Refusal.not_enrolled
  at = enrollment.position_of(date) else fail Refusal.not_found
  if enrollment.nights[at].outcome == :spoiled { fail Refusal.not_found }

  // That night was slept under the next condition, and could be recorded under this one.
  check_settled(enrollment, today)
  @enrollments[id].spoil(at, reason)
}

// Gives the night that's on record for `from` the date `to`, and adds `remark` to its note. As in
// `record`, a date that breaks a rest gap is taken.
pub fn Roster.correct_date(
  edit self,
  id: EnrollmentId,
  from: Date,
  to: Date,
  remark: Str,
  today: Date,
) {
  claim succeeds == changes.may_correct(old self, id, from, to, today)
  claim changes.touches_only(old self, self, id)

  // That night alone is altered.
  claim if succeeds {
    @enrollments[id].nights.size == old @enrollments[id].nights.size
      and every at, night in old @enrollments[id].nights {
        @enrollments[id].nights[at]
          == if night.date == from { night.redated(to, remark) } else { night }
      }
  }

  enrollment = @enrollments.get(id) else fail Refusal.not_enrolled
  at = enrollment.position_of(from) else fail Refusal.not_found
  if to == from { fail Refusal.same_date }
  if to > today { fail Refusal.in_the_future }
  if at > 0 and to <= enrollment.nights[at - 1].date {
    fail Refusal.not_after(enrollment.nights[at - 1].date)
  }

  if enrollment.date_after(at) is some(next) and to >= next { fail Refusal.not_before(next) }
  @check_not_slept(id.code, to)
  @enrollments[id].correct_date(at, to, remark)
}

// `seen` has the beds that were edited, so that any which have been saved since aren't overwritten.
pub fn Roster.set_weekday_beds(edit self, seen: WeekBeds, weekdays: WeekBeds) {
  claim succeeds == (old @lab.weekdays == seen)
  claim if succeeds { @lab.weekdays == weekdays }
  claim @lab.ranges == old @lab.ranges and identical(@enrollments, old @enrollments)

  if @lab.weekdays != seen { fail Refusal.edited_meanwhile }
  @lab.weekdays = weekdays
}

pub fn Roster.add_bed_range(edit self, range: BedRange) {
  claim @lab.ranges == old @lab.ranges + [range]
  claim @lab.weekdays == old @lab.weekdays and identical(@enrollments, old @enrollments)

  @lab.ranges.push(range)
}

// A range is named by what it says, since another tab may have changed its place in the list.
pub fn Roster.remove_bed_range(edit self, range: BedRange) {
  claim succeeds == old @lab.ranges.has(range)
  claim if succeeds { changes.removes_one(old @lab.ranges, @lab.ranges, range) }
  claim @lab.weekdays == old @lab.weekdays and identical(@enrollments, old @enrollments)

  at = @lab.ranges.find(range) else fail Refusal.not_found
  _ = @lab.ranges.remove(at)
}

pub fn Roster.availability_of(self, code: Code) -> Availability {
  @availability.get(code) else Availability {}
}

// `seen` has the days that were edited, so that any which have been saved since aren't overwritten.
pub fn Roster.set_days_off(edit self, code: Code, seen: DaysOff, days_off: DaysOff) {
  claim succeeds == (@volunteers.has(code) and old @availability_of(code).days_off == seen)
  claim if succeeds { @availability_of(code).days_off == days_off }
  claim @availability_of(code).absences == old @availability_of(code).absences
  claim changes.keeps_others_availability(old self, self, code)
  claim identical(@enrollments, old @enrollments)

  if not @volunteers.has(code) { fail Refusal.not_found }
  if @availability_of(code).days_off != seen { fail Refusal.edited_meanwhile }
  @availability.get_or_insert(code, Availability {}).days_off = days_off
}

pub fn Roster.add_absence(edit self, code: Code, absence: Absence) {
  claim succeeds == @volunteers.has(code)
  claim if succeeds {
    @availability_of(code).absences == old @availability_of(code).absences + [absence]
  }

  claim @availability_of(code).days_off == old @availability_of(code).days_off
  claim changes.keeps_others_availability(old self, self, code)
  claim identical(@enrollments, old @enrollments)

  if not @volunteers.has(code) { fail Refusal.not_found }
  @availability.get_or_insert(code, Availability {}).absences.push(absence)
}

pub fn Roster.remove_absence(edit self, code: Code, absence: Absence) {
  spec before = old @availability_of(code)
  claim succeeds == before.absences.has(absence)
  claim if succeeds {
    changes.removes_one(before.absences, @availability_of(code).absences, absence)
  }

  claim @availability_of(code).days_off == before.days_off
  claim changes.keeps_others_availability(old self, self, code)
  claim identical(@enrollments, old @enrollments)

  at = @availability_of(code).absences.find(absence) else fail Refusal.not_found
  _ = @availability[code].absences.remove(at)
}
