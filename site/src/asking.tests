// The question about tonight. The other two are tested with the forms and buttons that raise them.
import test_tabs { BrowserTab, css, open_tab, wait }
import time { Date }
import ./browsing {
  choose, click_each, confirm_dropout, last_toast, mark_spoiled, open_before_midnight, open_with,
  saved_roster, start_recording, texts,
}
import ./rules/helpers {
  center, completed_on, enrollment_id, february, light, march, noise, set_rest,
}
import ./rules/rest

with test_tabs

fn open_booked_tonight() -> BrowserTab {
  var roster = completed_on([])
  roster.book(enrollment_id(light, 1), march(1), march(1))
  open_with(roster, "/volunteers/V-1")
}

fn earliest_in_noise(tab: BrowserTab) -> Date? {
  rest.earliest(saved_roster(tab), enrollment_id(noise, 1), march(1))
}

test "someone who walks out tonight keeps that night's rest" {
  tab = open_booked_tonight()
  confirm_dropout(tab, "Light")
  expect earliest_in_noise(tab) == march(7)
  expect tab.is_visible("Has tonight begun for V-1 in Light?")
  tab.click("It has begun")
  expect last_toast(tab) == "Nothing was changed. Record tonight for V-1 in Light first."
  expect earliest_in_noise(tab) == march(7) and tab.is_disabled("Undo")

  tab.click("Spoiled: V-1 on Mar 1")
  tab.click("Record night")
  confirm_dropout(tab, "Light")
  expect last_toast(tab) == "V-1 dropped out of Light, and their place is open again."
  expect tab.is_visible("Book Sun, Mar 7, the earliest for V-1 in Noise")
}

test "someone who drops out before tonight has begun needs no rest" {
  tab = open_booked_tonight()
  confirm_dropout(tab, "Light")
  tab.click("It hasn't begun")
  expect tab.is_visible("Dropped out") and earliest_in_noise(tab) == march(1)
}

test "tonight's booking is moved only if it hasn't begun" {
  tab = open_booked_tonight()
  tab.click("Book Tue, Mar 2")
  expect earliest_in_noise(tab) == march(7)
  tab.click("It has begun")
  expect texts(tab, ".steps b")[0] == "Booked Mar 1"
  choose(tab, "Book Tue, Mar 2", "It hasn't begun")
  expect texts(tab, ".steps b")[0] == "Booked Mar 2"
  tab.click("Book Wed, Mar 3")
  expect texts(tab, ".steps b")[0] == "Booked Mar 3"
}

// The changes that would discard V-1's booking in Light, or give it another condition. `accept`
// answers their dialog. With `done`, V-1 has completed that many nights.
table Upset        | done: Int | address: Str      | clicks: List<Text>                              | accept: Str {
  drop_out         | 1         | "/volunteers/V-1" | ["More for Light", "Drop out"]                  | "Drop out"
  rebook           | 1         | "/volunteers/V-1" | ["Book Fri, Mar 5"]                             | ""
  remove_volunteer | 0         | "/volunteers/V-1" | ["More for this volunteer", "Remove volunteer"] | "Remove"
  remove_study     | 0         | "/studies/1"      | ["More for this study", "Remove study"]         | "Remove"
  spoil            | 2         | "/volunteers/V-1" | ["More for Light", "Mark Feb 10 as spoiled"]    | "Mark as spoiled"
  record           | 1         | "/volunteers/V-1" | ["More for Light", "Record a night"]            | "Record night"
  finish           | 3         | "/volunteers/V-1" | ["More for Light", "Record a night"]            | "Record night"
}

type Booked = for_tomorrow | not_begun | begun

test "a change upsets tonight's booking only after the answer that it hasn't begun" {
  set_time_limit(120s)
  (change, booked) = (Upset.all[each(0..Upset.all.size)], Booked.all[each(0..Booked.all.size)])
  var roster = completed_on([10, 15, 20][..change.done])
  roster.book(enrollment_id(light, 1), march(if booked == :for_tomorrow { 2 } else { 1 }), march(1))
  tab = open_with(roster, change.address)
  click_each(tab, change.clicks)
  if change is :record | :finish { tab.type("Evening of", "2027-02-24") }
  if change.accept != "" { tab.click(css("dialog button", text: change.accept)) }

  if booked != :for_tomorrow {
    expect saved_roster(tab) == roster
    tab.click(if booked == :begun { "It has begun" } else { "It hasn't begun" })
  }

  expect (saved_roster(tab) == roster) == (booked == :begun)
  expect tab.screen().contains("Record tonight for V-1 in Light first.") == (booked == :begun)
}

test "a change that leaves tonight's booking as it is, or settles it, asks nothing" {
  set_time_limit(120s)
  var roster = completed_on([10, 15])
  id = enrollment_id(light, 1)
  roster.spoil(id, february(10), "", march(1))
  roster.book(id, march(1), march(1))
  tab = open_with(roster, "/volunteers/V-1")
  match each("cancel", "record it", "spoil a later step", "record a spoiled night") {
    "cancel" => tab.click("Didn't come: V-1 on Mar 1")
    "record it" => tab.click("Completed: V-1 on Mar 1")
    "spoil a later step" => mark_spoiled(tab, "Feb 15")
    else => {
      start_recording(tab, "Light", "2027-02-24")
      tab.type("Outcome", "spoiled")
      tab.click("Record night")
    }
  }

  expect saved_roster(tab) != roster and tab.count(css("dialog")) == 0
}

test "Escape isn't taken to mean that tonight hasn't begun, and the form behind it stays" {
  var roster = completed_on([10])
  roster.book(enrollment_id(light, 1), march(1), march(1))
  tab = open_with(roster, "/volunteers/V-1")
  mark_spoiled(tab, "Feb 10", reason: "Lost file")
  tab.press("escape")
  expect saved_roster(tab) == roster and tab.value("What went wrong") == "Lost file"
}

test "an answer covers one volunteer, and not another whom a second tab books meanwhile" {
  var roster = center()
  roster.book(enrollment_id(noise, 6), march(1), february(20))
  set_rest(edit roster, noise, 2)
  tab = open_with(roster, "/studies/2")
  choose(tab, "More for this study", "Remove study")
  tab.click("Remove")
  open_tab("/volunteers/V-1?study=2").click("Book Mon, Mar 1")

  expect tab.is_visible("Has tonight begun for V-6 in Noise?")
  tab.click("It hasn't begun")
  expect tab.is_visible("Has tonight begun for V-1 in Noise?")
  has_begun = each(false, true)
  tab.click(if has_begun { "It has begun" } else { "It hasn't begun" })
  expect saved_roster(tab).studies.has(noise) == has_begun
}

test "an answer that comes after midnight doesn't discard the booking" {
  tab = open_before_midnight(center(), "/volunteers/V-4")
  confirm_dropout(tab, "Light")
  wait(10s)
  tab.click("It hasn't begun")
  expect last_toast(tab) == "First say what came of the night booked for Mon, Mar 1."
}
