// The rules are proved for whatever they're given, so these tests check that the page gives them
// today's date, and what was typed.
import test_tabs { BrowserTab, css, open_tab, wait }
import time { Date }
import ./browsing {
  choose, click_each, confirm_dropout, last_toast, mark_spoiled, open_before_midnight, open_center,
  open_with, record_night, refusals, saved_roster, start_recording, texts,
}
import ./rules/helpers {
  center, completed_on, enrollment_id, february, light, march, noise, set_rest,
}
import ./rules/rest
import ./rules/roster { Roster }

with test_tabs

test "a move is offered if the first night is tomorrow, and not if it's tonight" {
  (day, is_offered) = each((2, true), (1, false))
  var roster = center()
  roster.book(enrollment_id(light, 5), march(day), march(1))
  tab = open_with(roster, "/studies/1")
  expect tab.is_visible("Move V-5 to order 3") == is_offered
  tab.visit("/volunteers/V-5")
  tab.click("More for Light")
  expect tab.is_visible("Drop out") and tab.is_visible("Move to order 3") == is_offered
  if is_offered {
    tab.click("Move to order 3")
    expect last_toast(tab) == "V-5 moved to order 3."
  }
}

test "someone who's booked for tonight can still drop out" {
  tab = open_center("/volunteers/V-4")
  confirm_dropout(tab, "Light")
  tab.click("It hasn't begun")
  expect last_toast(tab) == "V-4 dropped out of Light, and their place is open again."
}

test "a study that's booked for tonight can still be removed" {
  var roster = center()
  roster.book(enrollment_id(noise, 6), march(1), february(20))
  tab = open_with(roster, "/studies/2")
  choose(tab, "More for this study", "Remove study")
  tab.click("Remove")
  tab.click("It hasn't begun")
  expect last_toast(tab) == "Noise was removed."
}

test "a night isn't marked as spoiled while last night is unaccounted for" {
  var roster = center()
  roster.book(enrollment_id(light, 1), february(28), february(25))
  tab = open_with(roster, "/volunteers/V-1")
  mark_spoiled(tab, "Feb 20", reason: "Lost file")
  expect refusals(tab) == ["First say what came of the night booked for Sun, Feb 28."]
  expect tab.value("What went wrong") == "Lost file"
}

test "a night that's marked as spoiled keeps the reason" {
  tab = open_center("/volunteers/V-3")
  mark_spoiled(tab, "Feb 10", reason: "Lost file")
  expect texts(tab, "tbody tr") == ["Feb 10, 2027 Light 1 C Warm Spoiled Lost file"]
}

test "a night that's marked as spoiled keeps the note that it had" {
  (reason, note) = each(("Lost file", "Woke at five; Lost file"), ("", "Woke at five"))
  var roster = center()
  roster.record(enrollment_id(light, 5), february(28), :completed, "Woke at five", march(1))
  tab = open_with(roster, "/volunteers/V-5")
  mark_spoiled(tab, "Feb 28", reason: reason)
  expect texts(tab, "tbody tr") == ["Feb 28, 2027 Light 1 A Dark Spoiled {note}"]
}

test "a night that's entered as spoiled doesn't count" {
  tab = open_center("/volunteers/V-5")
  choose(tab, "More for Light", "Record a night")
  tab.type("Outcome", "spoiled")
  tab.click("Record night")
  expect texts(tab, ".steps li") == ["A Dark 1 spoiled Repeat next", "B Dim", "D Blue", "C Warm"]
}

test "a dropout's spoiled night isn't counted among their completed ones" {
  var roster = center()
  roster.drop_out(enrollment_id(light, 1), march(1))
  expect texts(open_with(roster, "/studies/1"), ".dropouts li")
    == ["V-1 Left order 1 with 1 completed night", "V-3 Left order 3 with 1 completed night"]
}

test "a rest gap that's lengthened in the form holds in the volunteer's other study too" {
  tab = open_center("/studies/1")
  tab.click("Edit study")
  tab.type("Rest gap", "14")
  tab.click("Save")

  // V-1 slept in Light on February 24, and is booked for Noise on March 10.
  tab.visit("/")
  expect texts(tab, ".to-rebook a") == ["V-1"]
  expect tab.is_visible("Book Thu, Mar 11, the earliest for V-1 in Noise")
  expect tab.is_visible("Book Thu, Mar 25, the earliest for V-1 in Light")
}

// Opens the page just before midnight, and waits until a few seconds into March 2. A computer that
// has slept through the night is in the same state for a moment when it wakes.
fn open_over_midnight(roster: Roster, address: Str) -> BrowserTab {
  tab = open_before_midnight(roster, address)
  wait(10s)
  tab
}

test "a booking has passed as soon as the date turns" {
  tab = open_over_midnight(center(), "/volunteers/V-4")
  confirm_dropout(tab, "Light")
  expect last_toast(tab) == "First say what came of the night booked for Mon, Mar 1."
}

// The changes that could be made on March 1, and not on March 2. `accept` answers their dialog.
table Late         | address: Str      | clicks: List<Text>                              | accept: Str {
  book             | "/volunteers/V-5" | ["Book Mon, Mar 1"]                             | ""
  rebook           | "/volunteers/V-4" | ["Book Fri, Mar 5"]                             | ""
  move             | "/studies/1"      | ["Move V-5 to order 3"]                         | ""
  drop_out         | "/volunteers/V-1" | ["More for Light", "Drop out"]                  | "Drop out"
  spoil            | "/volunteers/V-1" | ["More for Light", "Mark Feb 20 as spoiled"]    | "Mark as spoiled"
  remove_volunteer | "/volunteers/V-4" | ["More for this volunteer", "Remove volunteer"] | "Remove"
  remove_study     | "/studies/2"      | ["More for this study", "Remove study"]         | "Remove"
}

test "every change goes by the clock's date, whichever one the screen was drawn for" {
  set_time_limit(120s)
  (change, is_late) = (Late.all[each(0..Late.all.size)], each(false, true))
  var roster = center()
  roster.book(enrollment_id(light, 1), march(1), february(25))
  roster.book(enrollment_id(light, 5), march(2), february(25))
  roster.book(enrollment_id(noise, 6), march(1), february(25))
  tab = if is_late {
    open_over_midnight(roster, change.address)
  } else {
    open_with(roster, change.address)
  }

  click_each(tab, change.clicks)
  if change.accept != "" { tab.click(css("dialog button", text: change.accept)) }
  if not is_late and change is not :book | :move { tab.click("It hasn't begun") }
  expect (saved_roster(tab) == roster) == is_late
}

test "a night can be recorded as soon as its date has come" {
  tab = open_over_midnight(center(), "/volunteers/V-5")
  record_night(tab, "2027-03-02")
  expect last_toast(tab) == "V-5's night of Mar 2 is recorded as completed."
}

test "a night can be corrected to a date as soon as that has come" {
  tab = open_over_midnight(center(), "/volunteers/V-1")
  choose(tab, "More for Light", "Correct a night's date")
  tab.type("Evening of", "2027-03-02")
  tab.click("Correct date")
  expect last_toast(tab) == "V-1's night of Feb 24 is now dated Mar 2."
}

fn open_booked_tonight() -> BrowserTab {
  var roster = completed_on([])
  roster.book(enrollment_id(light, 1), march(1), march(1))
  open_with(roster, "/volunteers/V-1")
}

fn earliest_in_noise(tab: BrowserTab) -> Date? {
  rest.earliest(saved_roster(tab), enrollment_id(noise, 1), march(1))
}

test "someone who walks out tonight keeps that night's rest" {
  tab = open_booked_tonight()
  confirm_dropout(tab, "Light")
  expect earliest_in_noise(tab) == march(7)
  expect tab.is_visible("Has tonight begun for V-1 in Light?")
  tab.click("It has begun")
  expect last_toast(tab) == "Nothing was changed. Record tonight for V-1 in Light first."
  expect earliest_in_noise(tab) == march(7) and tab.is_disabled("Undo")

  tab.click("Spoiled: V-1 on Mar 1")
  tab.click("Record night")
  confirm_dropout(tab, "Light")
  expect last_toast(tab) == "V-1 dropped out of Light, and their place is open again."
  expect tab.is_visible("Book Sun, Mar 7, the earliest for V-1 in Noise")
}

test "someone who drops out before tonight has begun needs no rest" {
  tab = open_booked_tonight()
  confirm_dropout(tab, "Light")
  tab.click("It hasn't begun")
  expect tab.is_visible("Dropped out") and earliest_in_noise(tab) == march(1)
}

test "tonight's booking is moved only if it hasn't begun" {
  tab = open_booked_tonight()
  tab.click("Book Tue, Mar 2")
  expect earliest_in_noise(tab) == march(7)
  tab.click("It has begun")
  expect texts(tab, ".steps b")[0] == "Booked Mar 1"
  choose(tab, "Book Tue, Mar 2", "It hasn't begun")
  expect texts(tab, ".steps b")[0] == "Booked Mar 2"
  tab.click("Book Wed, Mar 3")
  expect texts(tab, ".steps b")[0] == "Booked Mar 3"
}

// The changes that would discard V-1's booking in Light, or give it another condition. `accept`
// answers their dialog. With `done`, V-1 has completed that many nights.
table Upset        | done: Int | address: Str      | clicks: List<Text>                              | accept: Str {
  drop_out         | 1         | "/volunteers/V-1" | ["More for Light", "Drop out"]                  | "Drop out"
  rebook           | 1         | "/volunteers/V-1" | ["Book Fri, Mar 5"]                             | ""
  remove_volunteer | 0         | "/volunteers/V-1" | ["More for this volunteer", "Remove volunteer"] | "Remove"
  remove_study     | 0         | "/studies/1"      | ["More for this study", "Remove study"]         | "Remove"
  spoil            | 2         | "/volunteers/V-1" | ["More for Light", "Mark Feb 10 as spoiled"]    | "Mark as spoiled"
  record           | 1         | "/volunteers/V-1" | ["More for Light", "Record a night"]            | "Record night"
  finish           | 3         | "/volunteers/V-1" | ["More for Light", "Record a night"]            | "Record night"
}

type Booked = for_tomorrow | not_begun | begun

test "a change upsets tonight's booking only after the answer that it hasn't begun" {
  set_time_limit(120s)
  (change, booked) = (Upset.all[each(0..Upset.all.size)], Booked.all[each(0..Booked.all.size)])
  var roster = completed_on([10, 15, 20][..change.done])
  roster.book(enrollment_id(light, 1), march(if booked == :for_tomorrow { 2 } else { 1 }), march(1))
  tab = open_with(roster, change.address)
  click_each(tab, change.clicks)
  if change is :record | :finish { tab.type("Evening of", "2027-02-24") }
  if change.accept != "" { tab.click(css("dialog button", text: change.accept)) }

  if booked != :for_tomorrow {
    expect saved_roster(tab) == roster
    tab.click(if booked == :begun { "It has begun" } else { "It hasn't begun" })
  }

  expect (saved_roster(tab) == roster) == (booked == :begun)
  expect tab.screen().contains("Record tonight for V-1 in Light first.") == (booked == :begun)
}

test "a change that leaves tonight's booking as it is, or settles it, asks nothing" {
  set_time_limit(120s)
  var roster = completed_on([10, 15])
  id = enrollment_id(light, 1)
  roster.spoil(id, february(10), "", march(1))
  roster.book(id, march(1), march(1))
  tab = open_with(roster, "/volunteers/V-1")
  match each("cancel", "record it", "spoil a later step", "record a spoiled night") {
    "cancel" => tab.click("Didn't come: V-1 on Mar 1")
    "record it" => tab.click("Completed: V-1 on Mar 1")
    "spoil a later step" => mark_spoiled(tab, "Feb 15")
    else => {
      start_recording(tab, "Light", "2027-02-24")
      tab.type("Outcome", "spoiled")
      tab.click("Record night")
    }
  }

  expect saved_roster(tab) != roster and tab.count(css("dialog")) == 0
}

test "Escape isn't taken to mean that tonight hasn't begun, and the form behind it stays" {
  var roster = completed_on([10])
  roster.book(enrollment_id(light, 1), march(1), march(1))
  tab = open_with(roster, "/volunteers/V-1")
  mark_spoiled(tab, "Feb 10", reason: "Lost file")
  tab.press("escape")
  expect saved_roster(tab) == roster and tab.value("What went wrong") == "Lost file"
}

test "an answer covers one volunteer, and not another whom a second tab books meanwhile" {
  var roster = center()
  roster.book(enrollment_id(noise, 6), march(1), february(20))
  set_rest(edit roster, noise, 2)
  tab = open_with(roster, "/studies/2")
  choose(tab, "More for this study", "Remove study")
  tab.click("Remove")
  open_tab("/volunteers/V-1?study=2").click("Book Mon, Mar 1")

  expect tab.is_visible("Has tonight begun for V-6 in Noise?")
  tab.click("It hasn't begun")
  expect tab.is_visible("Has tonight begun for V-1 in Noise?")
  has_begun = each(false, true)
  tab.click(if has_begun { "It has begun" } else { "It hasn't begun" })
  expect saved_roster(tab).studies.has(noise) == has_begun
}

test "an answer that comes after midnight doesn't discard the booking" {
  tab = open_before_midnight(center(), "/volunteers/V-4")
  confirm_dropout(tab, "Light")
  wait(10s)
  tab.click("It hasn't begun")
  expect last_toast(tab) == "First say what came of the night booked for Mon, Mar 1."
}
