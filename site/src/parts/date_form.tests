import test_tabs { BrowserTab, css }
import ../browsing { alerts, choose, last_toast, open_with, saved_roster, texts }
import ../rules/helpers { completed_on, enrollment_id, february, light, march, noise }
import ../rules/roster { Roster }

with test_tabs

fn start_correcting(roster: Roster, date: Str) -> BrowserTab {
  tab = open_with(roster, "/volunteers/V-1")
  choose(tab, "More for Light", "Correct a night's date")
  tab.type("Evening of", date)
  tab
}

test "a night's date is corrected, and the allowed dates follow" {
  tab = start_correcting(completed_on([10, 18]), "2027-02-28")
  expect alerts(tab).is_empty()
  tab.click("Correct date")
  expect last_toast(tab) == "V-1's night of Feb 18 is now dated Feb 28."
  expect texts(tab, "tbody tr") == [
    "Feb 28, 2027 Light 2 B Dim Completed 17 nights Date corrected from Feb 18, 2027",
    "Feb 10, 2027 Light 1 A Dark Completed",
  ]
  expect tab.is_visible("Book Wed, Mar 3, the earliest for V-1 in Light")
  tab.click(css("[role=tab]", text: "Noise"))
  expect tab.is_visible("Book Sat, Mar 6, the earliest for V-1 in Noise")
  tab.click("Undo")
  expect tab.is_visible("Book Mon, Mar 1, the earliest for V-1 in Noise")
}

test "a correction that can't be right is refused, with the reason" {
  set_time_limit(120s)
  (date, problem) = each(
    ("2027-02-09", "It has to be after their previous night in this study, on Wed, Feb 10."),
    ("2027-02-10", "It has to be after their previous night in this study, on Wed, Feb 10."),
    ("2027-02-18", "That's the date that it has now."),
    ("2027-02-24", "They already have that night on record for Noise."),
    ("2027-03-01", "It has to be before their next night in this study, on Mon, Mar 1."),
    ("2027-03-02", "That night hasn't come yet."),
  )
  var roster = completed_on([10, 18])
  roster.book(enrollment_id(light, 1), march(1), march(1))
  roster.record(enrollment_id(noise, 1), february(24), :completed, "", march(1))
  tab = start_correcting(roster, date)
  expect alerts(tab).is_empty()
  tab.click("Correct date")
  expect alerts(tab) == [problem] and saved_roster(tab) == roster
}

test "a correction is warned of exactly when it breaks a gap, and is then taken" {
  var roster = completed_on([10, 18])
  roster.book(enrollment_id(light, 1), march(2), march(1))
  tab = start_correcting(roster, "2027-02-11")
  expect alerts(tab) == [
    "This breaks a rest gap, so record it only if it really happened. Needs 2 nights of rest from the night slept for Light on Wed, Feb 10.",
  ]

  // The night's own old date doesn't count, and the booking does.
  for (day, warnings) in [(12, 1), (13, 0), (17, 0), (27, 0), (28, 1)] {
    tab.type("Evening of", "{february(day)}")
    expect tab.count(css("dialog .alert.warning")) == warnings
  }

  tab.click("Correct date")
  expect texts(tab, ".next-night .words span")[0]
    .starts_with("Booked for Tue, Mar 2, which is now too close.")
}

test "an earlier night can be picked to correct, and keeps the note that it had" {
  var roster = completed_on([10, 18])
  roster.spoil(enrollment_id(light, 1), february(10), "Lost file", march(1))
  tab = start_correcting(roster, "2027-02-20")
  expect texts(tab, "dialog option")
    == ["Wed, Feb 10 · Dark, spoiled", "Thu, Feb 18 · Dim, completed"]
  tab.type("Night on record", "2027-02-10")
  expect tab.value("Evening of") == "2027-02-10"
  tab.type("Evening of", "2027-02-01")
  tab.click("Correct date")
  expect texts(tab, "tbody tr") == [
    "Feb 18, 2027 Light 2 B Dim Completed 16 nights",
    "Feb 1, 2027 Light 1 A Dark Spoiled Lost file; Date corrected from Feb 10, 2027",
  ]
}
