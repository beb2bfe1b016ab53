// The log of lab nights, with a row for each, as a table or a spreadsheet has it.
import csv
import fields
import time { Date }
import ./diary { LabNight, Status }
import ./roster { EnrollmentId, Roster }
import ./study { StudyId }
import ./volunteer { Code }

// `order` and `night` count from 1. `rest_before` is the number of nights since the volunteer's
// previous lab night, slept or booked, in any study.
pub data Row {
  id: Text,
  date: Date,
  code: Code,
  study: Text,
  study_id: StudyId,
  order: Int,
  night: Int,
  condition: Text,
  condition_index: Size,
  status: Status,
  rest_before: Int?,
  has_dropped_out: Bool,
  note: Text,
  is_out_of_order: Bool,
}

pub Row is fields.Fields

pub fn Row.enrollment(self) -> EnrollmentId { EnrollmentId { study: @study_id, code: @code } }

pub fn all_rows(roster: Roster) -> List<Row> {
  roster.volunteers.keys().flat_map(code => rows_of(roster, code)).sorted_by(row => row.date)
}

pub fn rows_of(roster: Roster, code: Code) -> List<Row> {
  nights = diary.nights_of(roster, code)
  List.filled_by(nights.size, at => row_for(roster, nights[at], nights[..at].last()?.date))
}

fn row_for(roster: Roster, night: LabNight, previous: Date?) -> Row {
  study = roster.studies[night.id.study]
  enrollment = roster.enrollments[night.id]
  Row {
    id: "{night.id.code} {Int(night.id.study)} {night.date}",
    date: night.date,
    code: night.id.code,
    study: study.title,
    study_id: night.id.study,
    order: enrollment.order + 1,
    night: night.step + 1,
    condition: study.conditions[night.condition],
    condition_index: night.condition,
    status: night.status,
    rest_before: previous.map(date => max(time.days_between(date, night.date) - 1, 0)),
    has_dropped_out: enrollment.has_dropped_out,
    note: night.note,
    is_out_of_order: night.is_out_of_order,
  }
}

pub fn to_csv(rows: [Row]) -> Text {
  var sheet = csv.Writer.for_people(',')
  sheet.write_row([
    "date", "volunteer", "study", "order", "night", "condition", "status", "rest_before",
    "dropped_out", "note", "out_of_order",
  ])
  for row in rows {
    rest_before = if row.rest_before is some(nights) { "{nights}" } else { "" }
    sheet.write_row([
      "{row.date}", row.code, row.study, "{row.order}", "{row.night}", row.condition,
      row.status.name, rest_before, "{row.has_dropped_out}", row.note, "{row.is_out_of_order}",
    ])
  }

  // Excel needs this mark to read the file as UTF-8.
  "\u{feff}{sheet.take_text()}"
}
