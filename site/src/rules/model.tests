// Compares the roster with a plain model of the brief, over random histories. The model shares no
// code with the rules: it counts days as numbers, and keeps everything in flat lists.
import json
import random
import ./availability { Absence }
import ./beds
import ./diary
import ./helpers { absence, code_of, enrollment_id, lab_range, march, roster_with, study_of }
import ./lab { BedRange, Beds }
import ./question { Answers }
import ./replacement
import ./rest
import ./roster { EnrollmentId, Roster }
import ./span { Span }
import ./study { Study, StudyId }
import ./tonight

type Nights = Int where 2 <= it <= 4
type Gap = Int where 0 <= it <= 4
type PerOrder = Int where 1 <= it <= 3
type Plan { nights: Nights, gap: Gap, per_order: PerOrder, title: Title }

// Titles that have the same `word` differ only by case and outer spaces.
table Title | typed: Str | word: Int {
  light     | "Light"    | 1
  shouted   | "LIGHT"    | 1
  spaced    | " light "  | 1
  noise     | "Noise"    | 2
  heat      | "Heat"     | 3
  cold      | "Cold"     | 4
}

// A number of days, of which a negative one goes the wrong way.
type Days = Int where -2 <= it <= 6

// Weekdays count from 0 for Monday.
type Weekday = Int where 0 <= it <= 6
type FewBeds = Int where 0 <= it <= 2

// `is_stale` is for a form that was opened before someone else's edit.
type Change =
  | enroll(draw: u8)
  | move(order: u8)
  | drop_out
  | replace(reserve: u8, is_stale: Bool)
  | book(ahead: Days)
  | cancel
  | record(ago: Days, is_good: Bool)
  | spoil(nights_back: u8)
  | correct(nights_back: u8, earlier: Days)
  | add_volunteer
  | set_note
  | remove_volunteer
  | add_study(Plan)
  | revise_study(Plan)
  | remove_study
  | set_beds(Weekday, FewBeds?, is_stale: Bool)
  | add_range(ahead: Days, more: Days, FewBeds)
  | remove_range(pick: u8)
  | set_day_off(Weekday, is_off: Bool, is_stale: Bool)
  | add_absence(ahead: Days, more: Days)
  | remove_absence(pick: u8)

// `who` picks a volunteer and a study. A negative wait is a clock that's been put back. `say` is
// the answer from then on to whether tonight has begun.
type Step = change(who: u8, Change) | wait(Days) | say(has_begun: Bool)

// A volunteer has a Place in each study, whether or not they've joined it.
type Place { order: Int? = none, is_in: Bool = false, booked: Int? = none }
type Slept { who: Int, day: Int, step: Int, is_good: Bool, note: Text }

// `number` is the study's id. A study or a volunteer that has been removed has no plan or note.
type Slot { number: Int, plan: Plan? }

type Stretch { first: Int, last: Int, beds: FewBeds }
type Away { volunteer: Int, first: Int, last: Int }

// Each of `days_off` is a volunteer and a weekday.
type Model {
  notes: List<Text?>,
  slots: List<Slot>,
  places: List<Place>,
  slept: List<Slept> = [],
  week: List<FewBeds?> = List.filled(7, none),
  stretches: List<Stretch> = [],
  days_off: List<(Int, Int)> = [],
  away: List<Away> = [],
  today: Int = 1,
  has_begun: Bool = true,
}

fn Model.volunteer(self, who: Int) -> Int { who / @slots.size }

fn Model.slot(self, who: Int) -> Int { who % @slots.size }

fn Model.plan(self, who: Int) -> Plan { @slots[@slot(who)].plan else panic("it was removed") }

fn Model.id(self, who: Int) -> EnrollmentId {
  enrollment_id(StudyId(@slots[@slot(who)].number), @volunteer(who) + 1)
}

fn Model.everyone(self) -> List<Int> { List.filled_by(@places.size, who => who) }

fn Model.in_same_study(self, who: Int) -> List<Int> {
  @everyone().filter(it => @slot(it) == @slot(who))
}

fn Model.same_volunteer(self, who: Int) -> List<Int> {
  @everyone().filter(it => @volunteer(it) == @volunteer(who))
}

// Returns how many volunteers are in each order of the study.
fn Model.counts(self, who: Int) -> List<Int> {
  plan = @slots[@slot(who)].plan else return []
  places = @in_same_study(who).map(it => @places[it])
  List.filled_by([2, 6, 4][plan.nights - 2], at => places.count(it => it.is_in and it.order == at))
}

fn Model.nights(self, who: Int) -> List<Slept> { @slept.filter(it => it.who == who) }

// Returns the steps of the order that have no good night.
fn Model.steps_left(self, who: Int) -> List<Int> {
  good = @nights(who).filter(it => it.is_good).map(it => it.step)
  List.filled_by(@plan(who).nights, step => step).filter(step => not good.has(step))
}

fn Model.is_finished(self, who: Int) -> Bool {
  @places[who].order is not none and @steps_left(who).is_empty()
}

fn Model.days_out_of_order(self, who: Int) -> List<Int> {
  good = @nights(who).filter(it => it.is_good)
  good
    .filter(night => good.any(it => it.day < night.day and it.step > night.step))
    .map(it => it.day)
}

fn Model.is_overdue(self, who: Int) -> Bool { (@places[who].booked else @today) < @today }

fn Model.is_rested(self, who: Int, day: Int) -> Bool {
  @same_volunteer(who).all(other => {
    var days = @nights(other).map(it => it.day)
    if other != who and @places[other].booked is some(booked) { days.push(booked) }
    days.all(at => (day - at).abs() > max(@plan(who).gap, @plan(other).gap))
  })
}

fn Model.can_sleep(self, who: Int, day: Int) -> Bool {
  @places[who].is_in and not @is_finished(who) and @nights(who).all(it => it.day < day)
}

// Day 1 is a Monday.
fn weekday_of(day: Int) -> Int { (day - 1).floor_mod(7) }

// Returns the volunteers who are in the lab, each once.
fn Model.in_lab(self, day: Int) -> Set<Int> {
  booked = @everyone().filter(who => @places[who].booked == day)
  slept = @slept.filter(it => it.day == day).map(it => it.who)
  Set.of((booked + slept).map(who => @volunteer(who)))
}

fn Model.has_bed(self, who: Int, day: Int) -> Bool {
  ranged = @stretches.filter(it => it.first <= day <= it.last).map(it => it.beds)
  limit = ranged.min() else @week[weekday_of(day)] else return true
  var sleepers = @in_lab(day)
  sleepers.add(@volunteer(who))
  sleepers.size <= limit
}

fn Model.away_of(self, who: Int) -> List<Away> {
  @away.filter(it => it.volunteer == @volunteer(who))
}

fn Model.can_come(self, who: Int, day: Int) -> Bool {
  not @days_off.has((@volunteer(who), weekday_of(day)))
    and not @away_of(who).any(it => it.first <= day <= it.last)
}

fn Model.allows(self, who: Int, day: Int) -> Bool {
  @can_sleep(who, day)
    and not @is_overdue(who)
    and day >= @today
    and @is_rested(who, day)
    and @can_come(who, day)
    and @has_bed(who, day)
}

fn Model.is_flagged(self, who: Int) -> Bool {
  @places[who].booked is some(day) and day >= @today and not @allows(who, day)
}

// Picks one of the items, or sometimes none.
fn picked<T: Copy>(items: [T], pick: u8) -> T? { items.get(Int(pick) % (items.size + 1)) }

// Returns the orders that a volunteer who asks to join may be given.
fn Model.open_orders(self, who: Int) -> List<Int> {
  if @places[who].is_in or @notes[@volunteer(who)] is none { return [] }
  counts = @counts(who)
  List.filled_by(counts.size, at => at).filter(order => {
    counts[order] < @plan(who).per_order
      and if @nights(who).is_empty() {
        counts[order] == counts.min()
      } else {
        @places[who].order == order
      }
  })
}

// Returns the orders that a volunteer may move to.
fn Model.better_orders(self, who: Int) -> List<Int> {
  Place { order: some(own), is_in: true, booked } = @places[who] else return []
  if not @nights(who).is_empty() or (booked else @today + 1) <= @today { return [] }
  counts = @counts(who)
  List
    .filled_by(counts.size, at => at)
    .filter(at => counts[at] == counts.min() and counts[at] < counts[own])
}

fn Model.clear(edit self, leaving: List<Int>) -> Bool {
  if leaving.any(who => not @nights(who).is_empty() or @is_overdue(who)) { return false }
  for who in leaving { @places[who] = Place {} }
  true
}

fn Model.is_taken(self, title: Title, slot: Int) -> Bool {
  @slots.any(it => it.number != @slots[slot].number and it.plan?.title.word == title.word)
}

fn Model.order_asked(self, who: Int, pick: u8) -> Int { Int(pick) % (@counts(who).size + 1) }

fn Model.day_picked(self, who: Int, nights_back: u8) -> Int {
  days = @nights(who).map(it => it.day).reversed() + [@today]
  days[Int(nights_back) % days.size]
}

fn Model.reserve_picked(self, who: Int, pick: u8) -> Int {
  @in_same_study(who)[Int(pick) % @notes.size]
}

// Returns the model as it is after a replacement, or none if that can't be made.
fn Model.replaced(self, who: Int, reserve: Int) -> Model? {
  place = @places[who]
  if not place.is_in or @is_finished(who) or @is_overdue(who) { return none }
  if @places[reserve].is_in or @is_finished(reserve) { return none }

  var after = copy self
  after.places[who] = Place { order: place.order }
  after.notes[@volunteer(reserve)] = @notes[@volunteer(reserve)] else ""
  if not after.open_orders(reserve).has(try place.order) { return none }
  after.places[reserve] = Place { order: place.order, is_in: true }
  if place.booked is some(day) and not after.allows(reserve, day) { return none }
  after.places[reserve].booked = place.booked
  after
}

// Says whether a change would discard a booking for today, or give it another condition.
fn Model.upsets_tonight(self, who: Int, change: Change) -> Bool {
  if change == :remove_volunteer {
    return @same_volunteer(who).any(it => @places[it].booked == @today)
  }

  if change == :remove_study {
    return @in_same_study(who).any(it => @places[it].booked == @today)
  }

  @places[who].booked == @today and match change {
    :drop_out | :replace(_, _) => true
    :book(ahead) => ahead != 0
    :record(ago, is_good) => ago > 0 and is_good
    :spoil(back) =>
      @nights(who).any(it => it.day == @day_picked(who, back) and it.step < @steps_left(who)[0])
    else => false
  }
}

// Makes a change, or returns false if the brief doesn't allow it.
fn Model.apply(edit self, who: Int, change: Change, note: Text) -> Bool {
  if @has_begun and @upsets_tonight(who, change) { return false }
  place = copy @places[who]
  (volunteer, slot) = (@volunteer(who), @slot(who))
  match change {
    :enroll(draw) => {
      open = @open_orders(who)
      if open.is_empty() { return false }
      @places[who] = Place { order: open[Int(draw) % open.size], is_in: true }
    }
    :move(pick) => {
      if not @better_orders(who).has(@order_asked(who, pick)) { return false }
      @places[who].order = @order_asked(who, pick)
    }
    :drop_out => {
      if not place.is_in or @is_overdue(who) { return false }
      @places[who] = Place { order: place.order }
    }
    :replace(pick, is_stale) => {
      if is_stale { return false }
      self = @replaced(who, @reserve_picked(who, pick)) else return false
    }
    :book(ahead) => {
      if not @allows(who, @today + ahead) { return false }
      @places[who].booked = @today + ahead
    }
    :cancel => {
      if not place.is_in { return false }
      @places[who].booked = none
    }
    :record(ago, is_good) => {
      day = @today - ago
      if ago < 0 or not @can_sleep(who, day) { return false }
      if @slept.any(it => @volunteer(it.who) == volunteer and it.day == day) { return false }
      is_last = is_good and @steps_left(who).size == 1
      if is_last and @is_overdue(who) and (place.booked else day) > day { return false }
      @slept.push(Slept { who, day, step: @steps_left(who)[0], is_good, note })
      if @is_finished(who) or (place.booked else day) <= day { @places[who].booked = none }
    }
    :spoil(nights_back) => {
      day = @day_picked(who, nights_back)
      at = @slept.find_where(it => it.who == who and it.day == day) else return false
      if not @slept[at].is_good or @is_overdue(who) { return false }
      @slept[at] = Slept { ..@slept[at], is_good: false, note: "{@slept[at].note}; {note}" }
    }
    :correct(nights_back, earlier) => {
      day = @day_picked(who, nights_back)
      at = @slept.find_where(it => it.who == who and it.day == day) else return false
      corrected = day - earlier
      if corrected > @today or (place.booked else corrected + 1) <= corrected { return false }
      if @slept.any(it => @volunteer(it.who) == volunteer and it.day == corrected) { return false }
      if @nights(who).any(it => min(day, corrected) < it.day < max(day, corrected)) { return false }
      @slept[at] = Slept { ..@slept[at], day: corrected, note: "{@slept[at].note}; {note}" }
    }
    :add_volunteer | :set_note => {
      if (@notes[volunteer] is none) != (change == :add_volunteer) { return false }
      @notes[volunteer] = note
    }
    :remove_volunteer => {
      if not @clear(@same_volunteer(who)) { return false }
      @notes[volunteer] = none
      @days_off.retain(it => it.0 != volunteer)
      @away.retain(it => it.volunteer != volunteer)
    }
    :add_study(plan) => {
      if @is_taken(plan.title, slot) { return false }
      @slots[slot] = Slot { number: (@slots.map(it => it.number).max() else 0) + 1, plan }
    }
    :revise_study(plan) => {
      before = @slots[slot].plan else return false
      if @is_taken(plan.title, slot) { return false }
      has_members = @in_same_study(who).any(it => @places[it].order is not none)
      if has_members and plan.nights != before.nights { return false }
      if @counts(who).any(count => count > plan.per_order) { return false }
      @slots[slot].plan = plan
    }
    :remove_study => {
      if not @clear(@in_same_study(who)) { return false }
      @slots[slot].plan = none
    }
    :set_beds(weekday, limit, is_stale) => {
      if is_stale { return false }
      @week[weekday] = limit
    }
    :add_range(ahead, more, limit) => {
      if more < 0 { return false }
      @stretches.push(Stretch { first: @today + ahead, last: @today + ahead + more, beds: limit })
    }
    :remove_range(pick) => {
      gone = picked(@stretches, pick) else return false
      _ = @stretches.remove(@stretches.find(gone) else panic("it was just picked"))
    }
    :set_day_off(weekday, is_off, is_stale) => {
      if is_stale or @notes[volunteer] is none { return false }
      @days_off.retain(it => it != (volunteer, weekday))
      if is_off { @days_off.push((volunteer, weekday)) }
    }
    :add_absence(ahead, more) => {
      if more < 0 or @notes[volunteer] is none { return false }
      @away.push(Away { volunteer, first: @today + ahead, last: @today + ahead + more })
    }
    :remove_absence(pick) => {
      gone = picked(@away_of(who), pick) else return false
      _ = @away.remove(@away.find(gone) else panic("it was just picked"))
    }
  }

  true
}

fn study_for(plan: Plan) -> Study {
  study_of(conditions: plan.nights, rest: plan.gap, places: plan.per_order, title: plan.title.typed)
}

fn Model.span(self, ahead: Days, more: Days) -> Span {
  Span(march(@today + ahead), march(@today + ahead + more))
}

// Asks the same of the roster. The model only says what the change's numbers stand for.
fn ask(edit roster: Roster, model: Model, who: Int, change: Change, note: Text) {
  (id, today) = (model.id(who), march(model.today))
  match change {
    :enroll(draw) => {
      order = roster.enroll(id, draw)
      expect order == roster.enrollments[id].order
    }
    :move(pick) => roster.move(id, model.order_asked(who, pick), today)
    :drop_out => roster.drop_out(id, today)
    :replace(pick, is_stale) => {
      reserve = model.id(model.reserve_picked(who, pick)).code
      var place = replacement.place_of(roster, id, today)
      if is_stale {
        place.date = march(model.places[who].booked.map(day => day + 1) else 1)
      }

      is_new = not roster.volunteers.has(reserve)
      replacement.apply(edit roster, replacement.Plan { leaver: id, reserve, is_new, place }, today)
    }
    :book(ahead) => roster.book(id, march(model.today + ahead), today)
    :cancel => roster.cancel_booking(id)
    :record(ago, is_good) => roster.record(
      id,
      march(model.today - ago),
      if is_good { :completed } else { :spoiled },
      note,
      today,
    )
    :spoil(back) => roster.spoil(id, march(model.day_picked(who, back)), note, today)
    :correct(back, earlier) => {
      day = model.day_picked(who, back)
      roster.correct_date(id, march(day), march(day - earlier), note, today)
    }
    :add_volunteer => roster.add_volunteer(id.code, note)
    :set_note => roster.set_note(id.code, model.notes[model.volunteer(who)] else "", note)
    :remove_volunteer => roster.remove_volunteer(id.code, today)
    :add_study(plan) => _ = roster.add_study(study_for(plan))
    :revise_study(plan) => {
      seen = model.slots[model.slot(who)].plan else plan
      roster.revise_study(id.study, study_for(seen), study_for(plan))
    }
    :remove_study => roster.remove_study(id.study, today)
    :set_beds(weekday, limit, is_stale) => {
      var seen = copy roster.lab.weekdays, weekdays = copy roster.lab.weekdays
      if is_stale { seen[6 - weekday] = 50 }
      weekdays[weekday] = limit.map(it => Beds(it))
      roster.set_weekday_beds(seen, weekdays)
    }
    :add_range(ahead, more, limit) =>
      roster.add_bed_range(BedRange { span: model.span(ahead, more), beds: limit })
    :remove_range(pick) => {
      gone = picked(model.stretches, pick).map(it => lab_range(it.first, it.last, it.beds))
      roster.remove_bed_range(gone else lab_range(1, 1, 50))
    }
    :set_day_off(weekday, is_off, is_stale) => {
      var seen = roster.availability_of(id.code).days_off
      var days_off = copy seen
      if is_stale { seen[6 - weekday] = not seen[6 - weekday] }
      days_off[weekday] = is_off
      roster.set_days_off(id.code, seen, days_off)
    }
    :add_absence(ahead, more) =>
      roster.add_absence(id.code, Absence { span: model.span(ahead, more) })
    :remove_absence(pick) => {
      gone = picked(model.away_of(who), pick).map(it => absence(it.first, it.last))
      roster.remove_absence(id.code, gone else absence(1, 300))
    }
  }
}

fn works<E>(change: fn() fails E) -> Bool {
  change() catch _ { return false }
  true
}

// Takes a step in both, and says whether it was allowed.
fn take_step(edit roster: Roster, edit model: Model, step: Step) -> Bool {
  match step {
    :wait(days) => {
      model.today += days
      true
    }
    :say(has_begun) => {
      model.has_begun = has_begun
      true
    }
    :change(pick, change) => {
      who = Int(pick) % model.places.size

      // The model only has room for a new study where one was removed.
      if change is :add_study(_) and model.slots[model.slot(who)].plan is not none { return false }
      note = "Day {model.today}, after {model.slept.size} nights"
      not_begun = if model.has_begun and change != :cancel { [] } else { roster.enrollments.keys() }
      worked = works(
        () => tonight.apply(
          edit roster,
          march(model.today),
          Answers { not_begun },
          (it, _, _) => ask(edit it, model, who, change, note),
        )
      )
      expect worked == model.apply(who, change, note)
      worked
    }
  }
}

// Compares all that's on record, so that a change which touches anything else is noticed.
fn expect_same_record(roster: Roster, model: Model) {
  expect roster.volunteers.size == model.notes.count(it => it is not none)
  expect roster.studies.size == model.slots.count(it => it.plan is not none)
  for at, note in model.notes { expect roster.volunteers.get(code_of(at + 1)) == note }
  for slot in model.slots {
    expect roster.studies.get(StudyId(slot.number)) == slot.plan.map(plan => study_for(plan))
  }

  expect roster.lab.weekdays.map(limit => limit else -1) == model.week.map(limit => limit else -1)
  expect roster.lab.ranges == model.stretches.map(it => lab_range(it.first, it.last, it.beds))
  for volunteer in 0..model.notes.size {
    availability = roster.availability_of(code_of(volunteer + 1))
    for day, is_off in availability.days_off {
      expect is_off == model.days_off.has((volunteer, day))
    }

    expect availability.absences
      == model.away.filter(it => it.volunteer == volunteer).map(it => absence(it.first, it.last))
  }

  expect roster.enrollments.size == model.places.count(it => it.order is not none)
  for who, place in model.places {
    if place.order is none { continue }
    standing = diary.standing(roster, model.id(who), march(model.today))
    expect (standing is :flagged(_, _)) == model.is_flagged(who)
    enrollment = roster.enrollments[model.id(who)]
    expect enrollment.order == place.order and enrollment.has_dropped_out != place.is_in
    expect enrollment.booking == place.booked.map(day => march(day))
    expect enrollment.nights.map(it => (it.date, Int(it.step), it.outcome == :completed, it.note))
      == model.nights(who).map(it => (march(it.day), it.step, it.is_good, it.note))
  }
}

fn Model.soonest(self, who: Int) -> Int? {
  // This only saves trying every day for someone who can have none.
  if not @places[who].is_in or @is_finished(who) or @is_overdue(who) { return none }
  for day in @today..=@today + 730 {
    if @allows(who, day) { return day }
  }

  none
}

fn expect_same_answers(roster: Roster, model: Model, who: Int) {
  (id, today) = (model.id(who), march(model.today))
  days = List.filled_by(18, at => model.today - 2 + at)
  expect days.filter(day => rest.obstacle(roster, id, march(day), today) is none)
    == days.filter(day => model.allows(who, day))

  expect rest.earliest(roster, id, today) == model.soonest(who).map(day => march(day))
  expect beds.taken(roster, today) == model.in_lab(model.today).size
  expect roster.fill_counts(id.study).map(it => Int(it)) == model.counts(who)
  expect roster.emptier_orders(id, today).map(it => Int(it)) == model.better_orders(who)
  expect roster.is_finished(id) == model.is_finished(who)
  expect diary.nights_in(roster, id).filter(it => it.is_out_of_order).map(it => it.date)
    == model.days_out_of_order(who).map(day => march(day))
  if model.places[who].order is not none {
    expect diary.next_step(roster, id).map(it => Int(it.step)) == model.steps_left(who).first()
  }
}

fn start(volunteers: Int, plans: [Plan]) -> (Roster, Model) {
  var roster = roster_with(volunteers: volunteers)
  for plan in plans { _ = roster.add_study(study_for(plan)) }
  model = Model {
    notes: List.filled_by(volunteers, _ => some(Text(""))),
    slots: List.filled_by(plans.size, at => Slot { number: at + 1, plan: plans[at] }),
    places: List.filled(volunteers * plans.size, Place {}),
  }

  (roster, model)
}

test "the roster agrees with a plain model, and reads back as it was saved" (steps: List<Step>) {
  per_order = each(1, 2)
  var (roster, model) = start(3, [
    Plan { nights: 2, gap: 1, per_order, title: :light },
    Plan { nights: 2, gap: 3, per_order, title: :noise },
  ])

  // V-1 begins in both studies, since that's where the rules meet.
  for step in [Step.change(0, :enroll(0)), :change(1, :enroll(1))] + steps {
    _ = take_step(edit roster, edit model, step)
    expect_same_record(roster, model)
    for who in model.everyone() { expect_same_answers(roster, model, who) }
  }

  expect json.try_decode<Roster>(json.encode(roster)) == roster
}

// Generated steps are seldom allowed, and seldom get far. So the histories below are long, and
// lean toward what a coordinator would do next.
const long_history = 440

fn any_plan(edit dice: random.Rng) -> Plan {
  Plan {
    nights: 2 + dice.below(3),
    gap: dice.below(5),
    per_order: 1 + dice.below(3),
    title: Title.all[dice.below(Title.all.size)],
  }
}

fn likely_change(model: Model, who: Int, edit dice: random.Rng) -> Change {
  pick = u8(dice.below(256))
  plan = model.slots[model.slot(who)].plan else return :add_study(any_plan(edit dice))
  if model.notes[model.volunteer(who)] is none { return :add_volunteer }
  if not model.places[who].is_in { return :enroll(pick) }
  if model.better_orders(who).last() is some(order) { return :move(u8(order)) }

  // A volunteer is seldom missing for long, so a reserve who's new is tried while there is one.
  if model.notes.find_where(it => it is none) is some(absent) { return :replace(u8(absent), false) }
  match dice.below(12) {
    0 | 1 => :drop_out
    10 | 11 => :replace(pick, false)
    2 => :spoil(pick % 3)
    3 => :revise_study(Plan { ..any_plan(edit dice), nights: plan.nights })
    4 | 5 => :record(dice.below(7), true)
    else => {
      booked = model.places[who].booked else return :book(dice.below(7))
      :record((model.today - booked).clamp(-2, 6), dice.below(4) > 0)
    }
  }
}

fn any_change(edit dice: random.Rng) -> Change {
  (pick, days) = (u8(dice.below(256)), dice.below(9) - 2)
  changes: List<Change> = [
    :enroll(pick),
    :move(pick),
    :drop_out,
    :replace(pick, days < 0),
    :book(days),
    :cancel,
    :record(days, pick % 3 > 0),
    :spoil(pick),
    :correct(pick, days),
    :add_volunteer,
    :set_note,
    :remove_volunteer,
    :add_study(any_plan(edit dice)),
    :revise_study(any_plan(edit dice)),
    :remove_study,
  ]
  changes[dice.below(changes.size)]
}

fn any_setting(edit dice: random.Rng) -> Change {
  (pick, weekday, limit) = (u8(dice.below(256)), dice.below(7), dice.below(3))
  (ahead, more, is_stale) = (dice.below(9) - 2, dice.below(9) - 2, dice.below(5) == 0)
  changes: List<Change> = [
    :set_beds(weekday, if pick % 4 == 0 { none } else { limit }, is_stale),
    :add_range(ahead, more, limit),
    :remove_range(pick),
    :set_day_off(weekday, pick % 3 > 0, is_stale),
    :add_absence(ahead, more),
    :remove_absence(pick),
  ]
  changes[dice.below(changes.size)]
}

fn next_step(model: Model, edit dice: random.Rng) -> Step {
  if dice.below(12) == 0 { return :wait(dice.below(5) - 1) }
  if dice.below(40) == 0 { return :say(not model.has_begun) }
  who = dice.below(model.places.size)
  if dice.below(12) == 0 { return :change(u8(who), any_setting(edit dice)) }
  :change(
    u8(who),
    if dice.below(3) == 0 { any_change(edit dice) } else { likely_change(model, who, edit dice) },
  )
}

// Names a change, and the situation that it's made in where that's one that the rules turn on.
fn describe(model: Model, who: Int, change: Change) -> Str {
  if model.upsets_tonight(who, change) { return "upset tonight" }
  is_crowded = (model.counts(who).min() else 0) > 0
  match change {
    :enroll(_) if not model.nights(who).is_empty() => "rejoin"
    :enroll(_) => if is_crowded { "enroll with no order empty" } else { "enroll" }
    :move(_) => if is_crowded { "move with no order empty" } else { "move" }
    :drop_out => "drop out"
    :replace(pick, _) => {
      reserve = model.reserve_picked(who, pick)
      if model.notes[model.volunteer(reserve)] is none { return "replace with a new volunteer" }
      if not model.nights(reserve).is_empty() { return "replace with someone who has slept" }
      if model.places[who].booked is none { "replace" } else { "replace on a date" }
    }
    :book(ahead) if model.week[weekday_of(model.today + ahead)] == 1 => "book a scarce bed"
    :book(_) => "book"
    :cancel => "cancel"
    :record(_, _) => "record"
    :spoil(_) if model.is_finished(who) => "spoil after finishing"
    :spoil(back) => {
      day = model.day_picked(who, back)
      is_earlier = model.nights(who).any(it => it.is_good and it.day > day)
      if is_earlier { "spoil an earlier night" } else { "spoil" }
    }
    :correct(_, _) => "correct a date"
    :add_volunteer => "add a volunteer"
    :set_note => "set a note"
    :remove_volunteer => "remove a volunteer"
    :add_study(_) => "add a study"
    :revise_study(_) => "edit a study"
    :remove_study => "remove a study"
    :set_beds(_, _, _) => "set beds"
    :add_range(_, _, _) => "add a range"
    :remove_range(_) => "remove a range"
    :set_day_off(_, _, _) => "set a day off"
    :add_absence(_, _) => "add an absence"
    :remove_absence(_) => "remove an absence"
  }
}

// Returns each kind of change that was tried, with whether it was allowed.
fn play_long_history(seed: u32) -> Set<(Text, Bool)> {
  var dice = random.new(seed), tried = Set<(Text, Bool)>()
  var (roster, model) = start(8, [
    Plan { nights: 2, gap: 1, per_order: 3, title: :light },
    Plan { ..any_plan(edit dice), title: :noise },
    Plan { ..any_plan(edit dice), title: :heat },
  ])
  for _ in 0..long_history {
    step = next_step(model, edit dice)
    :change(who, change) = step else {
      _ = take_step(edit roster, edit model, step)
      continue
    }

    kind: Text = describe(model, who, change)
    tried.add((kind, take_step(edit roster, edit model, step)))
    expect_same_record(roster, model)
    for other in model.same_volunteer(who) { expect_same_answers(roster, model, other) }
  }

  expect json.try_decode<Roster>(json.encode(roster)) == roster
  tried
}

test "the roster agrees with the model over a long history" (seed: u32) {
  _ = play_long_history(seed)
}

test "long histories have each kind of change, both allowed and refused" {
  var tried = Set<(Text, Bool)>()
  for seed in 0..24 {
    for outcome in play_long_history(u32(seed)) { tried.add(outcome) }
  }

  kinds: List<Text> = [
    "enroll",
    "enroll with no order empty",
    "rejoin",
    "move",
    "move with no order empty",
    "drop out",
    "replace",
    "replace on a date",
    "replace with a new volunteer",
    "replace with someone who has slept",
    "book",
    "cancel",
    "record",
    "spoil",
    "spoil after finishing",
    "spoil an earlier night",
    "correct a date",
    "add a volunteer",
    "set a note",
    "remove a volunteer",
    "add a study",
    "edit a study",
    "remove a study",
    "upset tonight",
    "book a scarce bed",
    "set beds",
    "add a range",
    "remove a range",
    "set a day off",
    "add an absence",
    "remove an absence",
  ]
  expect kinds.filter(kind => not tried.has((kind, true)) or not tried.has((kind, false))) == []
}
