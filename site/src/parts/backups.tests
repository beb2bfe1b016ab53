import json
import test_tabs { open_tab }
import ../browsing {
  alerts, choose, enroll, offer_backup, open_center, open_with, refusals, saved_roster, texts,
}
import ../rules/helpers {
  absence, center, lab_range, march, with_first_night_repeated, with_pair_booked,
}

with test_tabs

test "a backup carries the whole register to another browser" {
  tab = open_center("/nights")
  choose(tab, "Backups", "Download a backup")
  other = open_tab("/", browser: "laptop")
  offer_backup(other, tab.downloads()[0].text())
  expect alerts(other) == [
    "The backup has 2 studies and 7 volunteers. It will replace the 0 studies and 0 volunteers in this browser.",
  ]
  other.click("Restore")
  expect other.stored(:unsent, "register") == tab.stored(:unsent, "register")
  expect texts(other, ".bed b") == ["V-4"]
}

test "a backup with a night out of order restores to the same" {
  tab = open_with(with_first_night_repeated(), "/nights")
  choose(tab, "Backups", "Download a backup")
  other = open_tab("/", browser: "laptop")
  offer_backup(other, tab.downloads()[0].text())
  other.click("Restore")
  expect saved_roster(other) == with_first_night_repeated()
  other.visit("/nights")
  expect texts(other, "tbody tr") == texts(tab, "tbody tr")
}

test "a backup with beds, availability and flagged bookings restores to the same" {
  var roster = with_pair_booked(3)
  roster.add_bed_range(lab_range(3, 3, 1, "One nurse"))
  roster.set_days_off("V-3", [false; 7], [true, false, false, false, false, false, false])
  roster.add_absence("V-4", absence(1, 9, "Exams"))
  tab = open_with(roster, "/")
  choose(tab, "Backups", "Download a backup")
  other = open_tab("/", browser: "laptop")
  offer_backup(other, tab.downloads()[0].text())
  expect alerts(other)[0].starts_with("The backup has 2 studies, 5 volunteers and the lab's beds.")
  other.click("Restore")
  expect saved_roster(other) == roster and texts(other, ".to-rebook a") == ["V-1", "V-2"]
}

// This was saved before the lab had beds.
const earlier_roster: [u8] = embed "../rules/golden/earlier_roster.json"

test "an older backup has no limits, so five newcomers can share a Saturday" {
  set_time_limit(120s)
  tab = open_with(with_pair_booked(3), "/")
  roomier = earlier_roster.utf8_lossy().replace(`"places_per_order":2`, `"places_per_order":3`)
  offer_backup(tab, "\{\"roster\":{roomier}\}")
  tab.click("Restore")
  for code in ["A", "B", "C", "D", "E"] {
    tab.visit("/studies/1")
    enroll(tab, code, "Add and enroll")
    tab.visit("/volunteers/{code}")
    tab.click("Book Sat, Mar 6")
  }

  expect saved_roster(tab).enrollments.count((_, it) => it.booking == march(6)) == 5
}

test "a backup with two studies of one title is restored, and either can be edited under it" {
  set_time_limit(120s)
  tab = open_tab("/")
  offer_backup(
    tab,
    json.encode(Saved { roster: center() }).replace("Noise", each("Light", " light")),
  )
  tab.click("Restore")
  for number in 1..=2 {
    tab.visit("/studies/{number}")
    tab.click("Edit study")
    tab.type("Rest gap", "9")
    tab.click("Save")
  }

  expect saved_roster(tab).studies.values().map(study => study.rest) == [9, 9]
}

test "a file that isn't a backup, or that breaks a rule, isn't restored" {
  good = json.encode(Saved { roster: center() })
  bad_files: List<Text> = [
    "date,volunteer",
    "\{\}",
    good.replace(`"places_per_order":2`, `"places_per_order":1`),
    good.replace(`"order":3`, `"order":4`),
    good.replace(`"step":2`, `"step":1`),
    good.replace("2027-02-24", "2027-02-02"),
    good.replace(`"step":1,"outcome":"spoiled"`, `"step":3,"outcome":"spoiled"`),
    good.replace(
      `"nights":[],"booking":"2027-03-10"`,
      `"nights":[{"date":"2027-02-20","step":0,"outcome":"completed"}]`,
    ),
  ]

  tab = open_center("/")
  for bad in bad_files {
    offer_backup(tab, bad)
    expect tab.is_disabled("Restore") and refusals(tab).size == 1
    tab.click("Cancel")
  }
}

test "erasing asks first, and can be undone" {
  tab = open_center("/studies")
  choose(tab, "Backups", "Erase everything")
  tab.click("Erase")
  expect tab.is_visible("Explore an example")
  tab.click("Undo")
  expect texts(tab, ".bed b") == ["V-4"]
}

test "a saved register that can't be read is owned up to, and can be rescued" {
  tab = open_tab("/")
  expect not tab.is_visible("Download what's there")
  tab.store(:unsent, "register", "half a regis")
  tab.reload()
  tab.click("Download what's there")
  expect tab.downloads()[0].text() == "half a regis"
}

test "a register that can't be read can still be rescued after a look at the example" {
  tab = open_tab("/")
  tab.store(:unsent, "register", "half a regis")
  tab.reload()
  tab.click("Explore an example")
  choose(tab, "Backups", "Download the unreadable register")
  expect tab.downloads()[0].text() == "half a regis"
}

test "whatever is saved over an unreadable register, its text stays on offer" {
  set_time_limit(120s)
  tab = open_tab("/")
  tab.click("Backups")
  expect not tab.is_visible("Download the unreadable register")
  tab.store(:unsent, "register", "half a regis")
  tab.reload()

  // These are all the ways to save: a change, the example and a backup, and then Undo or erasing.
  match each("change", "example", "backup") {
    "change" => {
      tab.click("Volunteers")
      choose(tab, "New volunteer", "Add volunteer")
    }
    "example" => tab.click("Explore an example")
    else => {
      offer_backup(tab, json.encode(Saved { roster: center() }))
      tab.click("Restore")
    }
  }

  match each("undo", "erase", "reload") {
    "undo" => tab.click("Undo")
    "erase" => {
      choose(tab, "Backups", "Erase everything")
      tab.click("Erase")
    }
    else => tab.reload()
  }

  choose(tab, "Backups", "Download the unreadable register")
  expect tab.downloads()[0].text() == "half a regis"
}
