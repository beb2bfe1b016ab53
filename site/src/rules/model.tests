// Compares the roster with a plain model of the brief, over random histories. The model shares no
// code with the rules: it counts days as numbers, and keeps everything in two flat lists.
import json
import ./helpers { enrollment_id, march, roster_with, study_of }
import ./rest
import ./roster { EnrollmentId, Roster }
import ./study { StudyId }

// Three volunteers share two studies of two nights, which have two places each.
type Who = Int where 0 <= it < 6
type Days = Int where 0 <= it <= 6

type Step = enroll(Who, u8) | drop_out(Who) | book(Who, Days) | record(Who, Days, Bool) | wait(Days)

const rests = [1, 3]

type Place { order: Size? = none, is_in: Bool = false, booked: Int? = none }
type Slept { who: Who, day: Int, is_good: Bool }
type Model { places: List<Place>, slept: List<Slept> = [], today: Int = 1 }

fn id_of(who: Who) -> EnrollmentId { enrollment_id(StudyId(who % 2 + 1), who / 2 + 1) }

fn Model.filled(self, who: Who, order: Size) -> Int {
  [0, 2, 4].map(first => @places[first + who % 2]).count(it => it.is_in and it.order == order)
}

fn Model.good_nights(self, who: Who) -> Int { @slept.count(it => it.who == who and it.is_good) }

fn Model.is_overdue(self, who: Who) -> Bool { (@places[who].booked else @today) < @today }

fn Model.allows(self, who: Who, day: Int) -> Bool {
  if not @places[who].is_in or @good_nights(who) == 2 or @is_overdue(who) { return false }
  sibling = who / 2 * 2 + 1 - who % 2
  var others = @slept.filter(it => it.who / 2 == who / 2).map(it => (Int(it.who), it.day))
  if @places[sibling].booked is some(booked) { others.push((sibling, booked)) }
  day >= @today
    and others.all(((other, at)) => (day - at).abs() > max(rests[who % 2], rests[other % 2]))
}

// Returns the orders that a volunteer who asks to join may be given.
fn Model.open_orders(self, who: Who) -> List<Size> {
  if @places[who].is_in { return [] }
  has_slept = @slept.any(it => it.who == who)
  orders: List<Size> = [0, 1]
  orders.filter(
    order => @filled(who, order) == 0 and (not has_slept or @places[who].order == order)
  )
}

fn Model.can_record(self, who: Who, day: Int) -> Bool {
  @places[who].is_in
    and @good_nights(who) < 2
    and not @slept.any(
      it => it.who == who and it.day > day or it.who / 2 == who / 2 and it.day == day
    )
}

fn works<E>(change: fn() fails E) -> Bool {
  change() catch _ { return false }
  true
}

fn take_step(edit roster: Roster, edit model: Model, step: Step) {
  today = march(model.today)
  match step {
    :enroll(who, draw) => {
      open = model.open_orders(who)
      order = roster.enroll(id_of(who), draw) catch _ {
        expect open.is_empty()
        return
      }

      expect open.has(order)
      model.places[who] = Place { order, is_in: true }
    }
    :drop_out(who) => {
      can = model.places[who].is_in and not model.is_overdue(who)
      expect works(() => roster.drop_out(id_of(who), today)) == can
      if can { model.places[who] = Place { order: model.places[who].order } }
    }
    :book(who, ahead) => {
      day = model.today + ahead
      can = model.allows(who, day)
      expect works(() => roster.book(id_of(who), march(day), today)) == can
      if can { model.places[who].booked = day }
    }
    :record(who, ago, is_good) => {
      day = model.today - ago
      can = model.can_record(who, day)
      expect works(
        () => roster.record(
          id_of(who),
          march(day),
          if is_good { :completed } else { :spoiled },
          "",
          today,
        )
      ) == can
      if not can { return }
      model.slept.push(Slept { who, day, is_good })
      if model.good_nights(who) == 2 or (model.places[who].booked else day) <= day {
        model.places[who].booked = none
      }
    }
    :wait(days) => model.today += days
  }
}

fn expect_alike(roster: Roster, model: Model, who: Who) {
  (id, today) = (id_of(who), march(model.today))
  days = List.filled_by(14, at => model.today - 2 + at)
  allowed = days.filter(day => model.allows(who, day))
  expect days.filter(day => rest.obstacle(roster, id, march(day), today) is none) == allowed
  expect rest.earliest(roster, id, today) == allowed.first().map(day => march(day))
  expect roster.fill_counts(id.study).map(it => Int(it))
    == [model.filled(who, 0), model.filled(who, 1)]
  expect roster.is_finished(id) == (model.good_nights(who) == 2)
}

test "the roster agrees with a plain model, and reads back as it was saved" (steps: List<Step>) {
  var roster = roster_with(volunteers: 3)
  for gap in rests { _ = roster.add_study(study_of(rest: gap, places: 1)) }
  var model = Model { places: List.filled(6, Place {}) }

  // V-1 begins in both studies, since that's where the rules meet.
  for step in [Step.enroll(0, 0), :enroll(1, 1)] + steps {
    take_step(edit roster, edit model, step)
    for who in 0..6 { expect_alike(roster, model, who) }
  }

  expect json.try_decode<Roster>(json.encode(roster)) == roster
}
