// Lists lab nights by date, and says where each enrollment stands.
import time { Date }
import ./changes
import ./orders
import ./refusal { Refusal }
import ./rest
import ./roster { EnrollmentId, Roster }
import ./volunteer { Code }

pub table Status | label: Str {
  booked         | "Booked"
  completed      | "Completed"
  spoiled        | "Spoiled"
}

// A night that has been slept or booked. `condition` is a position in the study's conditions.
pub data LabNight {
  id: EnrollmentId,
  date: Date,
  step: Size,
  condition: Size,
  status: Status,
  note: Text = "",
  is_out_of_order: Bool = false,
}

spec fn condition_of(roster: Roster, id: EnrollmentId, step: Size) -> Size {
  orders.condition_at(roster.studies[id.study].conditions.size, roster.enrollments[id].order, step)
}

// Returns one enrollment's nights, and then its booking.
pub fn nights_in(roster: Roster, id: EnrollmentId) -> List<LabNight> {
  claim if roster.enrollments.get(id) is some(it) {
    result.size == it.nights.size + (if it.booking is none { 0 } else { 1 })
  } else {
    result.is_empty()
  }

  // A spoiled night is never listed as a completed one.
  claim if roster.enrollments.get(id) is some(it) {
    every at, night in it.nights {
      result[at].date == night.date
        and result[at].step == night.step
        and result[at].status
          == if night.outcome == :spoiled { Status.spoiled } else { Status.completed }
    }
  }

  claim if roster.enrollments.get(id) is some(it) and it.booking is some(date) {
    result.last() is some(last)
      and last.date == date
      and changes.is_next(it, last.step)
      and last.status == :booked
  }

  // A night is out of order exactly when it counts, and so does one with an earlier date and a
  // later place in the order.
  claim every night in result {
    night.is_out_of_order
      == (night.status == :completed and any other in roster.enrollments[id].nights {
        other.outcome == :completed and other.date < night.date and other.step > night.step
      })
  }

  // Each night has the condition that the volunteer's own order gives it.
  claim every night in result {
    night.id == id and night.condition == condition_of(roster, id, night.step)
  }

  enrollment = roster.enrollments.get(id) else return []
  sequence = roster.studies[id.study].sequence(enrollment.order)
  var nights = List.filled_by(enrollment.nights.size, at => {
    night = enrollment.nights[at]
    LabNight {
      id,
      date: night.date,
      step: night.step,
      condition: sequence[night.step],
      status: if night.outcome == :completed { :completed } else { :spoiled },
      note: night.note,
      is_out_of_order: enrollment.is_out_of_order(at),
    }
  })

  if enrollment.booking is some(date) {
    step = enrollment.next_step()
    nights.push(LabNight { id, date, step, condition: sequence[step], status: :booked })
  }

  nights
}

fn by_date(roster: Roster, ids: [EnrollmentId]) -> List<LabNight> {
  ids.flat_map(id => nights_in(roster, id)).sorted_by(night => night.date)
}

pub fn all_nights(roster: Roster) -> List<LabNight> { by_date(roster, roster.enrollments.keys()) }

pub fn nights_of(roster: Roster, code: Code) -> List<LabNight> {
  by_date(roster, enrollments_of(roster, code))
}

// Returns the studies that a volunteer has joined, including any that they've left.
pub fn enrollments_of(roster: Roster, code: Code) -> List<EnrollmentId> {
  ids = roster.studies.keys().map(study => EnrollmentId { study, code })
  ids.filter(id => roster.enrollments.has(id))
}

// The night that a volunteer has to sleep next. `name` is its condition's.
pub data NextStep { step: Size, night_count: Size, condition: Size, name: Text }

// Returns none once every night is complete.
pub fn next_step(roster: Roster, id: EnrollmentId) -> NextStep? {
  claim (result is none) == (not roster.enrollments.has(id) or roster.is_finished(id))

  // Only completed nights move a volunteer on, so a spoiled night's condition comes again.
  claim if result is some(next) {
    changes.is_next(roster.enrollments[id], next.step)
      and next.condition == condition_of(roster, id, next.step)
      and next.name == roster.studies[id.study].conditions[next.condition]
  }

  enrollment = try roster.enrollments.get(id)
  study = roster.studies[id.study]
  step = enrollment.next_step()
  condition = try study.sequence(enrollment.order).get(step)
  NextStep { step, night_count: study.night_count(), condition, name: study.conditions[condition] }
}

pub type Standing =
  // The booked date has passed, and nobody has said how it went.
  | unrecorded(Date)
  // The booked date was allowed then, and wouldn't be now.
  | flagged(Date, Refusal)
  | unbooked
  | booked(Date)
  | finished
  | dropped_out

pub fn standing(roster: Roster, id: EnrollmentId, today: Date) -> Standing {
  claim (result == :finished) == (changes.is_in(roster, id) and roster.is_finished(id))

  // No booking looks to be in order if its date has passed, or wouldn't now be allowed.
  claim if roster.enrollments.get(id)?.booking is some(date) {
    if date < today {
      result == :unrecorded(date)
    } else if rest.is_allowed(roster, id, date, today) {
      result == :booked(date)
    } else {
      result is :flagged(flagged, _) and flagged == date
    }
  } else {
    result is :unbooked | :finished | :dropped_out
  }

  claim (result == :dropped_out) == not changes.is_in(roster, id)

  enrollment = roster.enrollments.get(id) else return :dropped_out
  if enrollment.has_dropped_out { return :dropped_out }
  if roster.is_finished(id) { return :finished }
  date = enrollment.booking else return :unbooked
  if date < today { return :unrecorded(date) }
  if rest.obstacle(roster, id, date, today) is some(why) {
    :flagged(date, why)
  } else {
    :booked(date)
  }
}

pub fn Standing.is_active(self) -> Bool { self is not :finished | :dropped_out }
