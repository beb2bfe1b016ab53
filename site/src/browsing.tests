import json
import test_tabs { BrowserTab, css, open_blank_tab, wait }
import time { Date }
import ./register { Saved }
import ./rules/helpers { center, enrollment_id, march, roster_with }
import ./rules/rest
import ./rules/roster { Roster }
import ./rules/study { Study }

pub fn open_with(roster: Roster, address: Str, zone: Str = "UTC") -> BrowserTab {
  tab = open_blank_tab()
  tab.set_time_zone(zone)
  tab.visit("/nowhere")
  tab.store(:unsent, "register", json.encode(Saved { roster }))
  tab.visit(address)
  tab
}

// rules/helpers.tests says who's at the center.
pub fn open_center(address: Str) -> BrowserTab { open_with(center(), address) }

// Opens the page five seconds before the end of March 1.
pub fn open_before_midnight(roster: Roster, address: Str) -> BrowserTab {
  tab = open_with(roster, address, zone: "Pacific/Kiritimati")
  wait(59m + 55s)
  tab.reload()
  tab
}

pub fn saved_roster(tab: BrowserTab) -> Roster {
  json.decode<Saved>(tab.stored(:unsent, "register") else panic("nothing is saved")).roster
}

pub fn texts(tab: BrowserTab, selector: Str) -> List<Text> { tab.texts(css(selector)) }

// The newest toast is drawn first.
pub fn last_toast(tab: BrowserTab) -> Text {
  (texts(tab, ".toast").first() else "").replace("×", "").trim()
}

// Returns what the Lab screen says of a night: its count, and then who's in.
pub fn lab_night(tab: BrowserTab, date: Date) -> List<Text> {
  texts(tab, "li[data-date='{date}'] > :not(.date)")
}

pub fn question(tab: BrowserTab) -> Text { texts(tab, "dialog.confirm h2").join("") }

pub fn choose(tab: BrowserTab, menu: Str, item: Str) {
  tab.click(menu)
  tab.click(item)
}

// Returns a center with 400 volunteers in 12 studies, some of which are as large and as wordy as a
// study gets.
pub fn crowded_center() -> Roster {
  var roster = roster_with(volunteers: 400)
  for number in 0..12 {
    study = roster.add_study(Study {
      title: "The effect of polychromatic evening illumination on sleep architecture, part {number}",
      conditions: List.filled_by(
        8 - number % 7,
        at => "Blue-enriched light at {at}00 melanopic lux",
      ),
      rest: number,
      places_per_order: 30,
    })

    for seat in 0..60 {
      id = enrollment_id(study, (number * 30 + seat) % 400 + 1)
      _ = roster.enroll(id, seat)
      if seat % 2 == 0 { roster.record(id, march(-number), :completed, "", march(1)) }
      if seat % 3 > 0 and rest.earliest(roster, id, march(1 + seat % 40)) is some(date) {
        roster.book(id, date, march(1))
      }
    }
  }

  roster
}
