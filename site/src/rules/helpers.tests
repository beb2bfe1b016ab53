import time { Date }
import ./roster { EnrollmentId, Roster }
import ./study { Places, Rest, Study, StudyId }
import ./volunteer { Code }

// Returns a day of March 2027, or of the months round it if `day` is outside 1 to 31.
pub fn march(day: Int) -> Date {
  Date { year: 2027, month: 3, day: 1 }.plus_days(day - 1) else panic("that's no date")
}

pub fn code_of(number: Int) -> Code { Code.of("V-{number}") else panic("that's no code") }

pub fn enrollment_id(study: StudyId, volunteer: Int) -> EnrollmentId {
  EnrollmentId { study, code: code_of(volunteer) }
}

// Returns a roster whose volunteers are V-1, V-2 and so on.
pub fn roster_with(volunteers: Int = 0) -> Roster {
  var roster = Roster()
  for number in 1..=volunteers { roster.add_volunteer(code_of(number), "") }
  roster
}

pub fn study_of(conditions: Size = 2, rest: Rest = 2, places: Places = 2) -> Study {
  names = List.filled_by(conditions, at => "Condition {at + 1}")
  Study { title: "A study", conditions: names, rest, places_per_order: places }
}
