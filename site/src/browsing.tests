// What the page tests share: ways to open the page, to read it and to work it.
import json
import test_tabs { BrowserTab, css, open_blank_tab, open_tab, wait }
import time { Date }
import ./register { Saved }
import ./rules/enrollment { Outcome }
import ./rules/helpers { center, enrollment_id, light, march, roster_with }
import ./rules/rest
import ./rules/roster { Roster }
import ./rules/study { Study }

pub fn open_with(roster: Roster, address: Str, zone: Str = "UTC") -> BrowserTab {
  tab = open_blank_tab()
  tab.set_time_zone(zone)
  tab.visit("/nowhere")
  tab.store(:unsent, "register", json.encode(Saved { roster }))
  tab.visit(address)
  tab
}

// rules/helpers.tests says who's at the center.
pub fn open_center(address: Str) -> BrowserTab { open_with(center(), address) }

// Opens the page five seconds before the end of March 1.
pub fn open_before_midnight(roster: Roster, address: Str) -> BrowserTab {
  tab = open_with(roster, address, zone: "Pacific/Kiritimati")
  wait(59m + 55s)
  tab.reload()
  tab
}

pub fn saved_roster(tab: BrowserTab) -> Roster {
  json.decode<Saved>(tab.stored(:unsent, "register") else panic("nothing is saved")).roster
}

// Returns the nights that are saved for V-1 in Light.
pub fn light_nights(tab: BrowserTab) -> List<(Date, Outcome)> {
  saved_roster(tab).enrollments[enrollment_id(light, 1)].nights.map(it => (it.date, it.outcome))
}

pub fn texts(tab: BrowserTab, selector: Str) -> List<Text> { tab.texts(css(selector)) }

// The newest toast is drawn first.
pub fn last_toast(tab: BrowserTab) -> Text {
  (texts(tab, ".toast").first() else "").replace("×", "").trim()
}

// Returns what the Lab screen says of a night: its count, and then who's in.
pub fn lab_night(tab: BrowserTab, date: Date) -> List<Text> {
  texts(tab, "li[data-date='{date}'] > :not(.date)")
}

pub fn question(tab: BrowserTab) -> Text { texts(tab, "dialog.confirm h2").join("") }

pub fn question_detail(tab: BrowserTab) -> Text { texts(tab, "dialog.confirm p").join("") }

// Returns why the open form was refused. That's one reason at most.
pub fn refusals(tab: BrowserTab) -> List<Text> { texts(tab, "dialog [role=alert]") }

// Returns all that the open form objects to, whether it's a refusal or only a warning.
pub fn alerts(tab: BrowserTab) -> List<Text> { texts(tab, "dialog .alert") }

pub fn choose(tab: BrowserTab, menu: Str, item: Str) {
  tab.click(menu)
  tab.click(item)
}

pub fn click_each(tab: BrowserTab, targets: [Text]) {
  for target in targets { tab.click(target) }
}

// The page's twelve forms, and a way to open each for Light or for V-1.
pub table FormKind | address: Str      | clicks: List<Text> {
  study            | "/studies/1"      | ["Edit study"]
  enroll           | "/studies/1"      | ["Enroll a volunteer"]
  volunteer        | "/volunteers"     | ["New volunteer"]
  replace          | "/volunteers/V-1" | ["More for Light", "Replace"]
  night            | "/volunteers/V-1" | ["More for Light", "Record a night"]
  spoil            | "/volunteers/V-1" | ["More for Light", "Mark Feb 20 as spoiled"]
  date             | "/volunteers/V-1" | ["More for Light", "Correct a night's date"]
  days_off         | "/volunteers/V-1" | ["Edit weekdays"]
  time_away        | "/volunteers/V-1" | ["Add time away"]
  weekly_beds      | "/lab"            | ["Edit beds"]
  bed_range        | "/lab"            | ["Add dates"]
  restore          | "/"               | ["Backups", "Restore a backup"]
}

pub fn open_form(roster: Roster, form: FormKind) -> BrowserTab {
  tab = open_with(roster, form.address)
  click_each(tab, form.clicks)
  tab
}

// Presses the open form's main button, whatever it says.
pub fn submit(tab: BrowserTab) { tab.click(css("dialog footer button:last-child")) }

// Opens a new tab, and fills in the form for a new study.
pub fn start_study(title: Str, conditions: [Str]) -> BrowserTab {
  tab = open_tab("/studies")
  tab.click("New study")
  tab.type("Title", title)
  for name in conditions {
    tab.type("Conditions", name)
    tab.press("enter")
  }

  tab
}

pub fn start_enrolling(tab: BrowserTab, code: Str) {
  tab.click("Enroll a volunteer")
  tab.type("Volunteer's code", code)
}

// The form's button says whether the code is new, so a test names the one that it expects.
pub fn enroll(tab: BrowserTab, code: Str, button: Str) {
  start_enrolling(tab, code)
  tab.click(button)
}

pub fn confirm_dropout(tab: BrowserTab, study: Str) {
  choose(tab, "More for {study}", "Drop out")
  tab.click(css("dialog button", text: "Drop out"))
}

pub fn start_recording(tab: BrowserTab, study: Str, date: Str) {
  choose(tab, "More for {study}", "Record a night")
  tab.type("Evening of", date)
}

// Records a completed night in Light.
pub fn record_night(tab: BrowserTab, date: Str) {
  start_recording(tab, "Light", date)
  tab.click("Record night")
}

// Marks a night in Light as spoiled. `day` is written as in "Feb 10".
pub fn mark_spoiled(tab: BrowserTab, day: Str, reason: Str = "") {
  choose(tab, "More for Light", "Mark {day} as spoiled")
  tab.type("What went wrong", reason)
  tab.click(css("dialog button", text: "Mark as spoiled"))
}

// Gives the form for restoring a file to read.
pub fn offer_backup(tab: BrowserTab, text: Str) {
  choose(tab, "Backups", "Restore a backup")
  tab.add_file("backup.json", "application/json", text.bytes)
  tab.drop_files(css(".drop-zone"), ["backup.json"])
}

// Returns a center with 400 volunteers in 12 studies, some of which are as large and as wordy as a
// study gets.
pub fn crowded_center() -> Roster {
  var roster = roster_with(volunteers: 400)
  for number in 0..12 {
    study = roster.add_study(Study {
      title: "The effect of polychromatic evening illumination on sleep architecture, part {number}",
      conditions: List.filled_by(
        8 - number % 7,
        at => "Blue-enriched light at {at}00 melanopic lux",
      ),
      rest: number,
      places_per_order: 30,
    })

    for seat in 0..60 {
      id = enrollment_id(study, (number * 30 + seat) % 400 + 1)
      _ = roster.enroll(id, seat)
      if seat % 2 == 0 { roster.record(id, march(-number), :completed, "", march(1)) }
      if seat % 3 > 0 and rest.earliest(roster, id, march(1 + seat % 40)) is some(date) {
        roster.book(id, date, march(1))
      }
    }
  }

  roster
}
