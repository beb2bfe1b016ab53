import test_tabs { BrowserTab, css, open_tab, wait }
import ../browsing {
  alerts, choose, confirm_dropout, crowded_center, lab_night, last_toast, open_before_midnight,
  open_with, question, refusals, saved_roster, submit, texts,
}
import ../rules/helpers {
  absence, enrollment_id, february, first_codes, full_light, full_light_booked, light,
  light_and_noise, march,
}
import ../rules/roster { Roster }

with test_tabs

fn fill_in(tab: BrowserTab, reserve: Str) {
  choose(tab, "More for Light", "Replace")
  tab.type("Reserve's code", reserve)
}

fn start_replacing(roster: Roster, leaver: Str, reserve: Str) -> BrowserTab {
  tab = open_with(roster, "/volunteers/{leaver}")
  fill_in(tab, reserve)
  tab
}

fn handover(tab: BrowserTab) -> List<Text> { texts(tab, ".handover dd") }

fn booked_tonight() -> Roster {
  var roster = full_light()
  roster.book(enrollment_id(light, 1), march(1), march(1))
  roster
}

test "the reserve gets the order and the date that the form says, in a full study" {
  tab = start_replacing(full_light_booked(), "V-2", "V-9")
  expect handover(tab) == ["Order 2 B C A D", "Wed, Mar 3"] and alerts(tab) == []
  expect not tab.screen().contains("adds a new volunteer")
  submit(tab)
  expect last_toast(tab)
    == "V-9 replaced V-2 in Light. They have order 2, and are booked for Wed, Mar 3."
  expect tab.count(css("dialog")) == 0 and tab.is_visible("Dropped out")
  expect texts(tab, "tbody tr") == ["Feb 22, 2027 Light 1 B Dim Completed"]

  tab.visit("/volunteers/V-9")
  expect texts(tab, ".enrollment hgroup p") == ["Order 2 · 2 nights of rest"]
  expect texts(tab, "tbody tr") == ["Mar 3, 2027 Light 1 B Dim Booked"]
  tab.visit("/lab")
  expect lab_night(tab, march(3))[0] == "2 of 2"
  tab.visit("/")
  expect texts(tab, ".to-rebook a") == []
  tab.visit("/studies/1")
  expect texts(tab, ".stats dd")[..2] == ["8 of 8", "0 of 32"]
}

test "a new reserve is added and waits for a date, and one Undo takes it all back" {
  tab = start_replacing(full_light(), "V-4", " v-10 ")
  expect handover(tab) == ["Order 4 D A C B", "No date yet"]
  expect tab.is_visible("Nobody has this code yet, so this adds a new volunteer.")
  tab.click("Add and replace")
  expect last_toast(tab)
    == "V-10 replaced V-4 in Light. They have order 4, and are waiting for a date."
  tab.click(css("nav a", text: "Tonight"))
  expect texts(tab, ".to-book a").has("V-10")
  expect tab.is_visible("Book Mon, Mar 1, the earliest for V-10 in Light")

  tab.click("Undo")
  expect last_toast(tab) == "Undone: V-10 replaced V-4 in Light."
  expect saved_roster(tab) == full_light() and tab.is_disabled("Undo")
  tab.click("Redo")
  tab.visit("/studies/1")
  expect texts(tab, ".order:last-child .seat") == ["V-8", "V-10"]
}

test "no draw decides the reserve's order" {
  set_time_limit(120s)
  tab = open_with(full_light(members: 5), "/volunteers/V-5")
  for _ in 0..6 {
    fill_in(tab, "V-9")
    submit(tab)
    expect saved_roster(tab).enrollments[enrollment_id(light, 9)].order == 0
    tab.click("Undo")
  }
}

test "a member, the leaver or a blank code is refused, and Cancel changes nothing" {
  set_time_limit(120s)
  tab = start_replacing(full_light_booked(), "V-2", "")
  member = "That volunteer is already in this study."
  for (code, why) in [("V-6", member), ("V-2", member), ("", wording.code_rule)] {
    tab.type("Reserve's code", code)
    submit(tab)
    expect refusals(tab) == [why]
  }

  tab.type("Reserve's code", "V-9")
  expect refusals(tab) == []
  tab.click("Cancel")
  expect tab.count(css("dialog")) == 0 and saved_roster(tab) == full_light_booked()
}

test "tonight's bed is handed over only if the night hasn't begun" {
  tab = start_replacing(booked_tonight(), "V-1", "V-10")
  submit(tab)
  expect question(tab) == "Has tonight begun for V-1 in Light?"
  tab.click("It has begun")
  expect refusals(tab) == ["Nothing was changed. Record tonight for V-1 in Light first."]
  expect saved_roster(tab) == booked_tonight()

  submit(tab)
  tab.click("It hasn't begun")
  tab.visit("/")
  expect texts(tab, ".bed b") == ["V-10"] and tab.is_visible("1 of 2 beds taken")
}

test "a booking that has passed is settled first" {
  var roster = full_light()
  roster.book(enrollment_id(light, 3), february(26), february(20))
  why = "First say what came of the night booked for Fri, Feb 26."
  tab = start_replacing(roster, "V-3", "")
  expect alerts(tab) == [why]
  tab.type("Reserve's code", "V-10")
  submit(tab)
  expect refusals(tab) == [why]
  expect handover(tab) == [] and saved_roster(tab) == roster

  choose(tab, "Cancel", "Didn't come: V-3 on Feb 26")
  fill_in(tab, "V-10")
  submit(tab)
  expect last_toast(tab)
    == "V-10 replaced V-3 in Light. They have order 3, and are waiting for a date."
}

test "Replace isn't offered for someone who has finished or dropped out" {
  var roster = full_light()
  for day in [1, 4, 8, 11] {
    roster.record(enrollment_id(light, 7), february(day), :completed, "", march(1))
  }

  roster.drop_out(enrollment_id(light, 8), march(1))
  (code, last_item) = each(("V-7", "Drop out"), ("V-8", "Rejoin"))
  tab = open_with(roster, "/volunteers/{code}")
  tab.click("More for Light")
  expect tab.is_visible(last_item) and not tab.is_visible("Replace")
}

test "a replacement that would break an older rule says why, before it's confirmed and after" {
  var roster = full_light_booked()
  roster.add_absence("V-9", absence(3, 3, "Exams"))
  roster.record(enrollment_id(light, 8), february(1), :completed, "", march(1))
  for number in [4, 8] { roster.drop_out(enrollment_id(light, number), march(1)) }
  (is_even, reserve, why) = each(
    (
      true,
      "V-9",
      "The reserve can't take over Wed, Mar 3. They can't come, since they're away (Exams). Choose another reserve, or first move or cancel that booking.",
    ),
    (
      false,
      "V-9",
      "A newcomer has to get one of the least filled orders, and order 3 wouldn't be one. Drop out and enroll separately.",
    ),
    (true, "V-8", "The reserve has slept a night in another order, so that one is fixed for them."),
  )
  if is_even { _ = roster.enroll(enrollment_id(light, 4), 0) }
  tab = start_replacing(roster, "V-3", reserve)
  expect texts(tab, "dialog .alert.warning") == [why]
  submit(tab)
  expect refusals(tab) == [why] and saved_roster(tab) == roster
}

test "someone who had finished counts for nothing as a dropout, and can rejoin but not be a reserve" {
  // V-3 joins for a moment, so that V-2 gets V-1's order.
  var roster = light_and_noise(:two_nights, first_codes(3))
  for number in [1, 3, 2] { _ = roster.enroll(enrollment_id(light, number), 0) }
  roster.remove_volunteer("V-3", march(1))
  for day in [10, 20] {
    roster.record(enrollment_id(light, 1), february(day), :completed, "", march(1))
  }

  tab = open_with(roster, "/volunteers/V-1")
  confirm_dropout(tab, "Light")
  tab.visit("/studies/1")
  expect texts(tab, ".stats dd")[..3] == ["1 of 8", "0 of 16", "0"]

  tab.visit("/volunteers/V-2")
  fill_in(tab, "V-1")
  expect alerts(tab) == ["The reserve has already completed every night of this study."]
  tab.click("Cancel")

  tab.visit("/volunteers/V-1")
  choose(tab, "More for Light", "Rejoin")
  tab.visit("/studies/1")
  expect texts(tab, ".stats dd")[..3] == ["2 of 8", "2 of 16", "1"]
}

test "the form follows another tab's change" {
  tab = start_replacing(full_light_booked(), "V-2", "V-9")
  open_tab("/volunteers/V-2").click("Book Thu, Mar 4, which has 2 free beds")
  expect handover(tab)[1] == "Thu, Mar 4"
  submit(tab)
  expect saved_roster(tab).enrollments[enrollment_id(light, 9)].booking == march(4)
}

test "nothing is replaced if another tab changes the plan after it's confirmed" {
  set_time_limit(120s)
  tab = start_replacing(booked_tonight(), "V-1", "V-10")
  submit(tab)
  other = open_tab("/volunteers/V-1")
  if each(false, true) {
    choose(other, "Book Tue, Mar 2, which has 2 free beds", "It hasn't begun")
  } else {
    other.visit("/volunteers")
    choose(other, "New volunteer", "Add volunteer")
  }

  theirs = saved_roster(other)
  tab.click("It hasn't begun")
  expect refusals(tab)[0].starts_with("The register has changed") and saved_roster(tab) == theirs
}

test "tonight's booking isn't handed over once the date has turned" {
  tab = open_before_midnight(booked_tonight(), "/volunteers/V-1")
  fill_in(tab, "V-10")
  is_asked = each(false, true)
  if is_asked { submit(tab) }
  wait(10s)
  if is_asked { tab.click("It hasn't begun") } else { submit(tab) }
  expect refusals(tab) == ["First say what came of the night booked for Mon, Mar 1."]
  expect saved_roster(tab) == booked_tonight()
}

test "the form fits a phone, with eight conditions and a long title" {
  set_time_limit(120s)
  roster = crowded_center()
  tab = open_with(roster, "/volunteers/V-2")
  tab.resize(360, 740)
  choose(tab, "More for {roster.studies.values()[0].title}", "Replace")
  tab.type("Reserve's code", "RESERVE-NUMBER-1")
  expect handover(tab).size == 2
  expect not tab.overflows_horizontally(css("dialog"))
  expect not tab.overflows_horizontally(css(".handover"))
}
