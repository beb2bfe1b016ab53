// The cells of a table of lab nights.
import locale
import extra/data_table
import ../addresses
import ../rules/diary { Status }
import ../rules/night_log { Row }
import ./conditions { Letter, OutOfOrder }

table tone(status: Status) -> Literal {
  :booked    => "primary"
  :completed => "success"
  :spoiled   => "danger"
}

pub fn columns() -> List<data_table.Column> {
  statuses = Status.all.map(it => data_table.FilterOption { value: it.name, label: it.label })
  [
    data_table.column("date", "Date"),
    data_table.column("code", "Volunteer"),
    data_table.column("study", "Study", filter: true, cell_class: "wrap"),
    data_table.column("night", "Night"),
    data_table.column("condition", "Condition", cell_class: "wrap"),
    data_table.column("status", "Status", options: statuses),
    data_table.column("rest_before", "Rest before"),
    data_table.column("note", "Note", cell_class: "wrap"),
  ]
}

pub view NightCell(row: Row, field: Text) {
  match field {
    "date" => "{locale.date(row.date)}"
    "code" => <a href={addresses.calendar_of(row.enrollment())}>{row.code}</a>
    "study" => "{row.study}"
    "night" => "{row.night}"
    "condition" => <span class="lettered">
      <Letter condition={row.condition_index}/>" {row.condition}"
    </span>
    "status" => <span>
      <span class="status {tone(row.status)}">{row.status.label}</span>
      if row.is_out_of_order { " " <OutOfOrder/> }
    </span>
    "rest_before" => if row.rest_before is some(nights) { {nights.with_noun("night", "nights")} }
    else => "{row.note}"
  }
}
