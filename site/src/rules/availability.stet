// When a volunteer can come. It covers all their studies.
import json { Json }
import time { Date }
import ./span { Span }

// Says of each weekday, from Monday, whether the volunteer can't come.
pub type DaysOff = [Bool; 7]

pub data Absence { span: Span, reason: Text = "" }

pub data Availability { days_off: DaysOff = [false; 7], absences: List<Absence> = [] }

pub Availability is Json

pub fn Availability.is_day_off(self, date: Date) -> Bool { @days_off[date.weekday() - 1] }

// Returns the absences that cover a date.
pub fn Availability.absences_on(self, date: Date) -> List<Absence> {
  @absences.filter(absence => absence.span.has(date))
}

pub fn Availability.allows(self, date: Date) -> Bool {
  not @is_day_off(date) and not @absences.any(absence => absence.span.has(date))
}
