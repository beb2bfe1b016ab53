import json
import test_tabs { BrowserTab, wait }
import ./browsing {
  choose, last_toast, offer_backup, open_before_midnight, open_with, saved_roster, texts,
}
import ./rules/helpers { center, enrollment_id, light, light_and_noise }
import ./rules/roster { Roster }

with test_tabs

test "Undo doesn't take back last night's booking" {
  tab = open_before_midnight(center(), "/volunteers/V-5")
  tab.click("Book Mon, Mar 1")
  booked = saved_roster(tab)
  wait(10s)
  tab.press("ctrl+z")
  expect saved_roster(tab) == booked
  expect texts(tab, ".next-night .words span") == ["It was booked for Mon, Mar 1. How did it go?"]

  tab.click("Completed: V-5 on Mar 1")
  for _ in 0..2 { tab.press("ctrl+z") }
  expect last_toast(tab) == "Undone: V-5's night of Mar 1 is recorded as completed."
  expect saved_roster(tab) == booked
}

test "Undo goes back 50 changes, and no further" {
  set_time_limit(120s)
  var enrolled = light_and_noise(:two_nights, ["V-1"])
  _ = enrolled.enroll(enrollment_id(light, 1), 0)
  tab = open_with(enrolled, "/volunteers/V-1")
  tab.click("Book Tue, Mar 2")
  for count in 0..50 {
    tab.click(if count % 2 == 0 { "Book Wed, Mar 3" } else { "Book Thu, Mar 4" })
  }

  for _ in 0..49 { tab.click("Undo") }
  expect tab.is_enabled("Undo")
  tab.click("Undo")
  expect tab.is_disabled("Undo") and texts(tab, ".steps b") == ["Booked Mar 2"]
}

// The ways in which a step gets into the history. The example is only offered in an empty register.
type Save = change | restore | erase | example

fn save(tab: BrowserTab, kind: Save) {
  match kind {
    :change => {
      tab.click("Volunteers")
      choose(tab, "New volunteer", "Add volunteer")
    }
    :restore => {
      offer_backup(tab, json.encode(Saved { roster: Roster() }))
      tab.click("Restore")
    }
    :erase => {
      choose(tab, "Backups", "Erase everything")
      tab.click("Erase")
    }
    :example => tab.click("Explore an example")
  }
}

test "Undo and Redo reach whatever was saved today, and nothing from before" {
  set_time_limit(120s)
  (kind, is_redo, is_late) =
    (Save.all[each(0..Save.all.size)], each(false, true), each(false, true))
  tab = open_before_midnight(if kind == :example { Roster() } else { center() }, "/")
  save(tab, kind)
  if is_redo { tab.press("ctrl+z") }
  if is_late { wait(10s) }

  before = saved_roster(tab)
  tab.press(if is_redo { "ctrl+shift+z" } else { "ctrl+z" })
  expect (saved_roster(tab) == before) == is_late
}

test "the first thing that's saved after midnight is undone alone" {
  set_time_limit(120s)
  kind = Save.all[each(0..Save.all.size)]
  tab = open_before_midnight(center(), "/")
  save(tab, if kind == :example { :erase } else { :change })
  at_midnight = saved_roster(tab)
  wait(10s)
  save(tab, kind)
  expect saved_roster(tab) != at_midnight

  // The screen's own turn of the date mustn't take today's step with it.
  wait(1m)
  for _ in 0..2 { tab.press("ctrl+z") }
  expect saved_roster(tab) == at_midnight
}

test "the buttons for Undo and Redo are turned off after midnight" {
  tab = open_before_midnight(center(), "/volunteers/V-5")
  for target in ["Book Tue, Mar 2", "Book Wed, Mar 3", "Undo"] { tab.click(target) }
  expect tab.is_enabled("Undo") and tab.is_enabled("Redo")
  wait(1m)
  expect tab.is_disabled("Undo") and tab.is_disabled("Redo")
}
