// The figures that say how far a study has got, and how even its orders are.
import time { Date }
import ./changes
import ./enrollment { Enrollment }
import ./orders
import ./roster { EnrollmentId, Roster }
import ./study { Study, StudyId }

pub data Member { key id: EnrollmentId, enrollment: Enrollment }

// Returns everyone who has joined a study, dropouts included, in the order that they joined.
pub fn members(roster: Roster, study: StudyId) -> List<Member> {
  claim every member in result {
    member.id.study == study and roster.enrollments.get(member.id) == member.enrollment
  }

  var found = List<Member>()
  for id, enrollment in roster.enrollments {
    if id.study == study { found.push(Member { id, enrollment }) }
  }

  found
}

// A dropout's place is filled afresh, so their nights aren't among the `completed_nights`.
pub data Progress { filled: Int, finished: Int, completed_nights: Int, spoiled_nights: Int }

pub fn progress(roster: Roster, study: StudyId) -> Progress {
  everyone = members(roster, study)
  active = everyone.filter(member => not member.enrollment.has_dropped_out)
  Progress {
    filled: active.size,
    finished: active.count(member => roster.is_finished(member.id)),
    completed_nights: active.sum(member => member.enrollment.completed_count()),
    spoiled_nights: everyone.sum(
      member => member.enrollment.nights.count(night => night.outcome == :spoiled)
    ),
  }
}

// `even` means that every order is equally filled, and `nearly_even` that they're as close to that
// as this many volunteers can be.
pub type Evenness = empty | even | nearly_even | uneven

pub fn evenness(fill_counts: [Size]) -> Evenness {
  most = fill_counts.max() else 0
  if most == 0 { return :empty }
  match most - (fill_counts.min() else 0) {
    0 => :even
    1 => :nearly_even
    else => :uneven
  }
}

pub data Move { id: EnrollmentId, to: Size }

// Returns a move that would make a study more even, if someone who hasn't started could make one.
// It's the latest to join who's asked, from the fullest order that has such a volunteer.
pub fn helpful_move(roster: Roster, study: StudyId, today: Date) -> Move? {
  // The roster will take the move, and it narrows the difference between the two orders.
  claim if result is some(move) {
    move.id.study == study
      and changes.may_move(roster, move.id, move.to, today)
      and roster.filled(study, roster.enrollments[move.id].order)
        >= roster.filled(study, move.to) + 2
  }

  to = try roster.least_filled(study).first()
  movers = members(roster, study).filter(member => roster.emptier_orders(member.id, today).has(to))
  crowding = movers.map(member => roster.filled(study, member.enrollment.order))
  most = try crowding.max()
  if most < roster.filled(study, to) + 2 { return none }
  Move { id: movers[try crowding.find_last_where(it => it == most)].id, to }
}

// Returns how many volunteers have each condition on one of the study's nights.
pub fn condition_counts(study: Study, fill_counts: [Size], night: Size) -> List<Int> {
  var counts = List.filled(study.night_count(), 0)
  for order, filled in fill_counts {
    counts[orders.condition_at(study.night_count(), order, night)] += filled
  }

  counts
}
