// Works out whether a night has a bed for a volunteer, and whether they can come.
import time { Date }
import ./refusal { Refusal }
import ./roster { Roster }
import ./volunteer { Code }

// A volunteer takes one bed on a date that they're booked for or have a night on, whatever the
// study or the outcome, and even if they've dropped out.
pub spec fn takes_bed(roster: Roster, code: Code, date: Date) -> Bool {
  any id, it in roster.enrollments {
    id.code == code and (it.booking == date or any night in it.nights { night.date == date })
  }
}

// Nobody's own booking counts against them.
pub spec fn has_bed(roster: Roster, code: Code, date: Date) -> Bool {
  if roster.lab.beds_on(date) is some(beds) {
    roster.volunteers.count((other, _) => other != code and takes_bed(roster, other, date)) < beds
  }
}

pub spec fn can_come(roster: Roster, code: Code, date: Date) -> Bool {
  if roster.availability.get(code) is some(it) {
    not it.days_off[date.weekday() - 1]
      and every absence in it.absences { date < absence.span.first or date > absence.span.last }
  }
}

fn sleepers(roster: Roster, date: Date) -> Set<Code> {
  claim every code: Code { result.has(code) == takes_bed(roster, code, date) }
  claim result.size == roster.volunteers.count((code, _) => takes_bed(roster, code, date))

  var codes = Set<Code>()
  for id, enrollment in roster.enrollments {
    invariant codes.size == roster.volunteers.count((code, _) => codes.has(code))

    if enrollment.booking == date or enrollment.nights.any(night => night.date == date) {
      codes.add(id.code)
    }
  }

  codes
}

// Returns how many beds are taken on a night.
pub fn taken(roster: Roster, date: Date) -> Size {
  claim result == roster.volunteers.count((code, _) => takes_bed(roster, code, date))

  sleepers(roster, date).size
}

// Says whether a night is closed, or has all its beds taken.
pub fn is_packed(roster: Roster, date: Date) -> Bool {
  roster.lab.beds_on(date) is some(beds) and taken(roster, date) >= beds
}

// Returns how many beds the other volunteers leave on a night, or none if it has no limit.
pub fn free_for(roster: Roster, code: Code, date: Date) -> Int? {
  claim (result is none) == (roster.lab.beds_on(date) is none)
  claim if result is some(free) and roster.lab.beds_on(date) is some(beds) {
    free
      == beds
        - roster.volunteers.count((other, _) => other != code and takes_bed(roster, other, date))
  }

  beds = try roster.lab.beds_on(date)
  codes = sleepers(roster, date)
  beds - (codes.size - Int(codes.has(code)))
}

// Returns every reason, rest gaps aside, why a volunteer can't have a night. The more lasting ones
// come first.
pub fn hindrances(roster: Roster, code: Code, date: Date) -> List<Refusal> {
  claim result.is_empty() == (has_bed(roster, code, date) and can_come(roster, code, date))

  var found = List<Refusal>()
  is_closed = roster.lab.beds_on(date) == 0
  if is_closed { found.push(:closed(date)) }
  if roster.availability.get(code) is some(it) and not it.allows(date) {
    found.push(:cannot_come(code, date))
  }

  if not is_closed and free_for(roster, code, date) is some(free) and free <= 0 {
    found.push(:full(date))
  }

  found
}
