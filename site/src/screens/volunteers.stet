// The table of volunteers.
import fields
import icons { Icon }
import time { Date }
import extra/data_table { DataTable }
import ../addresses
import ../parts/layout { Layout }
import ../parts/volunteer_form { VolunteerForm }
import ../register
import ../rules/diary { Standing }
import ../rules/roster { Roster }
import ../rules/volunteer { Code }
import ../wording

// A volunteer in several studies gets the first of these that applies to any of them.
table Summary | label: Str        | tone: Literal {
  to_record   | "Night to record" | "warning"
  to_rebook   | "Needs rebooking" | "danger"
  to_book     | "Needs a date"    | "primary"
  booked      | "Booked"          | "success"
  free        | "Free"            | "muted"
}

table summary_of(standing: Standing) -> Summary {
  :unrecorded(_)            => :to_record
  :flagged(_, _)            => :to_rebook
  :unbooked                 => :to_book
  :booked(_)                => :booked
  :finished or :dropped_out => :free
}

data Row { code: Text, summary: Summary, studies: Text, completed: Int, next: Date?, note: Text }
pub Row is fields.Fields

fn row_for(roster: Roster, code: Code, today: Date) -> Row {
  ids = diary.enrollments_of(roster, code)
  current = ids.filter(id => diary.standing(roster, id, today).is_active())
  nights = diary.nights_of(roster, code)
  summaries = ids.map(id => summary_of(diary.standing(roster, id, today)))
  Row {
    code,
    summary: summaries.min_by(it => Int(it)) else :free,
    studies: current.map(id => wording.title_of(roster, id.study)).join(", "),
    completed: nights.count(night => night.status == :completed),
    next: nights.first_where(night => night.status == :booked and night.date >= today)?.date,
    note: roster.volunteers[code],
  }
}

pub view Volunteers() at "/volunteers" in Layout {
  var is_adding = false

  live rows =
    register.roster.volunteers.keys().map(code => row_for(register.roster, code, register.today))
  live columns = [
    data_table.column("code", "Code"),
    data_table.column("summary", "Status", options: Summary.all.map(it => data_table.FilterOption {
      value: it.name,
      label: it.label,
    })),
    data_table.column("studies", "Current studies", cell_class: "wrap"),
    data_table.column("next", "Next night"),
    data_table.column("completed", "Nights completed"),
    data_table.column("note", "Note", cell_class: "wrap"),
  ]
  live table = data_table.table(@rows, row => row.code, @columns, default_sort: "code")

  <title>"Volunteers · Sleep Roster"</title>
  <header>
    <hgroup><h1>"Volunteers"</h1><p>"Everyone is known by a code, and never by name."</p></hgroup>
    <button class="primary" on.click={@is_adding = true}>
      <Icon name={icons.plus}/>"New volunteer"
    </button>
  </header>
  <DataTable table={@table} label="Volunteers" empty="There are no volunteers yet.">
    view cell(row, field) {
      match field {
        "code" => <a class="row-link" href={addresses.of_volunteer(row.code)}>{row.code}</a>
        "summary" => <span class="status {row.summary.tone}">{row.summary.label}</span>
        "next" => if row.next is some(date) { {wording.short_date(date)} }
        else => "{@table.cell_text(row, field)}"
      }
    }
  </DataTable>
  if @is_adding { <VolunteerForm on.close={@is_adding = false}/> }
}
