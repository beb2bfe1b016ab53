// The rules are proved for whatever they're given, so these tests check that the page gives them
// today's date, and what was typed.
import test_tabs { BrowserTab, css, wait }
import ./browsing {
  choose, click_each, confirm_dropout, last_toast, mark_spoiled, open_before_midnight, open_center,
  open_with, record_night, refusals, saved_roster, texts,
}
import ./rules/helpers { center, enrollment_id, february, light, march, noise }
import ./rules/roster { Roster }

with test_tabs

test "a move is offered if the first night is tomorrow, and not if it's tonight" {
  (day, is_offered) = each((2, true), (1, false))
  var roster = center()
  roster.book(enrollment_id(light, 5), march(day), march(1))
  tab = open_with(roster, "/studies/1")
  expect tab.is_visible("Move V-5 to order 3") == is_offered
  tab.visit("/volunteers/V-5")
  tab.click("More for Light")
  expect tab.is_visible("Drop out") and tab.is_visible("Move to order 3") == is_offered
  if is_offered {
    tab.click("Move to order 3")
    expect last_toast(tab) == "V-5 moved to order 3."
  }
}

test "someone who's booked for tonight can still drop out" {
  tab = open_center("/volunteers/V-4")
  confirm_dropout(tab, "Light")
  tab.click("It hasn't begun")
  expect last_toast(tab) == "V-4 dropped out of Light, and their place is open again."
}

test "a study that's booked for tonight can still be removed" {
  var roster = center()
  roster.book(enrollment_id(noise, 6), march(1), february(20))
  tab = open_with(roster, "/studies/2")
  choose(tab, "More for this study", "Remove study")
  tab.click("Remove")
  tab.click("It hasn't begun")
  expect last_toast(tab) == "Noise was removed."
}

test "a night isn't marked as spoiled while last night is unaccounted for" {
  var roster = center()
  roster.book(enrollment_id(light, 1), february(28), february(25))
  tab = open_with(roster, "/volunteers/V-1")
  mark_spoiled(tab, "Feb 20", reason: "Lost file")
  expect refusals(tab) == ["First say what came of the night booked for Sun, Feb 28."]
  expect tab.value("What went wrong") == "Lost file"
}

test "a night that's marked as spoiled keeps the reason" {
  tab = open_center("/volunteers/V-3")
  mark_spoiled(tab, "Feb 10", reason: "Lost file")
  expect texts(tab, "tbody tr") == ["Feb 10, 2027 Light 1 C Warm Spoiled Lost file"]
}

test "a night that's marked as spoiled keeps the note that it had" {
  (reason, note) = each(("Lost file", "Woke at five; Lost file"), ("", "Woke at five"))
  var roster = center()
  roster.record(enrollment_id(light, 5), february(28), :completed, "Woke at five", march(1))
  tab = open_with(roster, "/volunteers/V-5")
  mark_spoiled(tab, "Feb 28", reason: reason)
  expect texts(tab, "tbody tr") == ["Feb 28, 2027 Light 1 A Dark Spoiled {note}"]
}

test "a night that's entered as spoiled doesn't count" {
  tab = open_center("/volunteers/V-5")
  choose(tab, "More for Light", "Record a night")
  tab.type("Outcome", "spoiled")
  tab.click("Record night")
  expect texts(tab, ".steps li") == ["A Dark 1 spoiled Repeat next", "B Dim", "D Blue", "C Warm"]
}

test "a dropout's spoiled night isn't counted among their completed ones" {
  var roster = center()
  roster.drop_out(enrollment_id(light, 1), march(1))
  expect texts(open_with(roster, "/studies/1"), ".dropouts li")
    == ["V-1 Left order 1 with 1 completed night", "V-3 Left order 3 with 1 completed night"]
}

test "a rest gap that's lengthened in the form holds in the volunteer's other study too" {
  tab = open_center("/studies/1")
  tab.click("Edit study")
  tab.type("Rest gap", "14")
  tab.click("Save")

  // V-1 slept in Light on February 24, and is booked for Noise on March 10.
  tab.visit("/")
  expect texts(tab, ".to-rebook a") == ["V-1"]
  expect tab.is_visible("Book Thu, Mar 11, the earliest for V-1 in Noise")
  expect tab.is_visible("Book Thu, Mar 25, the earliest for V-1 in Light")
}

// Opens the page just before midnight, and waits until a few seconds into March 2. A computer that
// has slept through the night is in the same state for a moment when it wakes.
fn open_over_midnight(roster: Roster, address: Str) -> BrowserTab {
  tab = open_before_midnight(roster, address)
  wait(10s)
  tab
}

test "a booking has passed as soon as the date turns" {
  tab = open_over_midnight(center(), "/volunteers/V-4")
  confirm_dropout(tab, "Light")
  expect last_toast(tab) == "First say what came of the night booked for Mon, Mar 1."
}

// The changes that could be made on March 1, and not on March 2. `accept` answers their dialog.
table Late         | address: Str      | clicks: List<Text>                              | accept: Str {
  book             | "/volunteers/V-5" | ["Book Mon, Mar 1"]                             | ""
  rebook           | "/volunteers/V-4" | ["Book Fri, Mar 5"]                             | ""
  move             | "/studies/1"      | ["Move V-5 to order 3"]                         | ""
  drop_out         | "/volunteers/V-1" | ["More for Light", "Drop out"]                  | "Drop out"
  spoil            | "/volunteers/V-1" | ["More for Light", "Mark Feb 20 as spoiled"]    | "Mark as spoiled"
  remove_volunteer | "/volunteers/V-4" | ["More for this volunteer", "Remove volunteer"] | "Remove"
  remove_study     | "/studies/2"      | ["More for this study", "Remove study"]         | "Remove"
}

test "every change goes by the clock's date, whichever one the screen was drawn for" {
  set_time_limit(120s)
  (change, is_late) = (Late.all[each(0..Late.all.size)], each(false, true))
  var roster = center()
  roster.book(enrollment_id(light, 1), march(1), february(25))
  roster.book(enrollment_id(light, 5), march(2), february(25))
  roster.book(enrollment_id(noise, 6), march(1), february(25))
  tab = if is_late {
    open_over_midnight(roster, change.address)
  } else {
    open_with(roster, change.address)
  }

  click_each(tab, change.clicks)
  if change.accept != "" { tab.click(css("dialog button", text: change.accept)) }
  if not is_late and change is not :book | :move { tab.click("It hasn't begun") }
  expect (saved_roster(tab) == roster) == is_late
}

test "a night can be recorded as soon as its date has come" {
  tab = open_over_midnight(center(), "/volunteers/V-5")
  record_night(tab, "2027-03-02")
  expect last_toast(tab) == "V-5's night of Mar 2 is recorded as completed."
}

test "a night can be corrected to a date as soon as that has come" {
  tab = open_over_midnight(center(), "/volunteers/V-1")
  choose(tab, "More for Light", "Correct a night's date")
  tab.type("Evening of", "2027-03-02")
  tab.click("Correct date")
  expect last_toast(tab) == "V-1's night of Feb 24 is now dated Mar 2."
}
