import test_tabs { css }
import ../browsing { open_center, open_with, texts }
import ../rules/helpers {
  absence, center, enrollment_id, lab_range, light, march, noise, roster_with, set_rest,
  with_pair_booked,
}

with test_tabs

test "tonight's sleepers are shown with their conditions, and the work to do is listed" {
  tab = open_center("/")
  expect texts(tab, ".tonight hgroup p") == ["Monday, March 1, 2027", "1 sleeper in the lab"]
  expect texts(tab, ".bed") == ["V-4 D Blue Light, night 1"]
  expect texts(tab, ".to-record .words") == ["V-6 · Noise Night 1 of 2: Traffic · Sun, Feb 28"]
  expect texts(tab, ".to-book li") == [
    "B V-1 · Light Night 2 of 4: Dim Book Mon, Mar 1",
    "A V-5 · Light Night 1 of 4: Dark Book Mon, Mar 1",
  ]
}

test "the week ahead has seven nights, and counts the rest" {
  var roster = center()
  roster.book(enrollment_id(light, 1), march(2), march(1))
  roster.book(enrollment_id(light, 5), march(8), march(1))
  tab = open_with(roster, "/")
  expect texts(tab, ".guests")
    == ["B V-1", "Nobody", "Nobody", "Nobody", "Nobody", "Nobody", "A V-5"]
  expect texts(tab, ".week li")[6] == "Mon, Mar 8 A V-5"
  expect texts(tab, ".later") == ["1 more night is booked after that."]
}

test "the morning's work can all be done from here" {
  tab = open_center("/")
  tab.click("Completed: V-6 on Feb 28")
  tab.click("Book Sat, Mar 6, the earliest for V-6 in Noise")
  for code in ["V-1", "V-5"] {
    tab.click("Book Mon, Mar 1, the earliest for {code} in Light")
  }

  expect texts(tab, ".bed b") == ["V-1", "V-4", "V-5"]
  expect tab.is_visible("There's no night to record, and nobody is waiting for a date.")
}

test "a booking that a longer gap has broken is flagged until it's moved" {
  var roster = center()
  roster.book(enrollment_id(light, 1), march(1), march(1))
  set_rest(edit roster, light, 5)
  tab = open_with(roster, "/")
  expect texts(tab, ".bed .badge") == ["Breaks a rest gap"]
  expect texts(tab, ".to-rebook a") == ["V-1"]
  tab.click("Book Tue, Mar 2, the earliest for V-1 in Light")
  tab.click("It hasn't begun")
  expect tab.count(css(".to-rebook")) == 0 and texts(tab, ".bed b") == ["V-4"]
}

test "a register with no enrollments says what to do next" {
  tab = open_with(roster_with(volunteers: 1), "/")
  expect tab.is_visible("The lab is empty") and tab.is_visible("Open one")
}

test "tonight and the week ahead show the beds taken" {
  var roster = with_pair_booked(1)
  roster.book(enrollment_id(light, 3), march(2), march(1))
  roster.add_bed_range(lab_range(4, 4, 0, "Repairs"))

  // V-1 is still booked in Light, and takes only one bed.
  roster.record(enrollment_id(noise, 1), march(1), :completed, "", march(1))
  tab = open_with(roster, "/")
  expect texts(tab, ".head-count") == ["2 sleepers in the lab"]
  expect texts(tab, ".tonight .bed-count") == ["2 of 2 beds taken"]
  expect texts(tab, ".week .bed-count")
    == ["1 of 2", "0 of 2", "Closed Repairs", "0 of 2", "Closed", "Closed", "0 of 2"]
}

test "a sleeper whose booking no longer fits is flagged, with the reason" {
  (beds, flag) = each((0, "Lab is closed"), (1, "Too few beds"))
  var roster = with_pair_booked(1)
  roster.add_bed_range(lab_range(1, 1, beds))
  roster.add_absence("V-2", absence(1, 1))
  tab = open_with(roster, "/")
  expect texts(tab, ".bed .badge") == [flag, if beds == 0 { flag } else { "Can't come" }]
  tab.click("Volunteers")
  expect texts(tab, "tbody .status")[..3] == ["Needs rebooking", "Needs rebooking", "Needs a date"]
}
