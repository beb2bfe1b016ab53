import test_tabs { BrowserTab, css, wait }
import ./browsing { click_each, open_with, question, saved_roster, start_enrolling, texts }
import ./rules/helpers {
  absence, code_of, enrollment_id, february, first_codes, lab_range, light, light_and_noise, march,
  noise,
}
import ./rules/roster { Roster }

with test_tabs

// Clicks whatever is under the pointer, and then whatever is there after `pause`. The browser isn't
// told that they're a pair, as it isn't when the hand slips a little on the button.
fn click_twice(tab: BrowserTab, pause: Duration) {
  for time in [0ms, pause] {
    wait(time)
    tab.pointer_down()
    tab.pointer_up()
  }
}

// V-1 to V-4 all have Light's first order, and are booked for March 10.
fn lopsided() -> Roster {
  var roster = light_and_noise(:two_nights, first_codes(8))
  for number in 1..=4 {
    for joiner in [number, number + 4] { _ = roster.enroll(enrollment_id(light, joiner), 0) }
    roster.book(enrollment_id(light, number), march(10), march(1))
  }

  for number in 5..=8 { roster.remove_volunteer(code_of(number), march(1)) }
  roster
}

test "a double click on a suggested move moves one volunteer, and a later click another" {
  set_time_limit(120s)
  tab = open_with(lopsided(), "/studies/1")
  tab.hover("Move V-4 to order 2")
  click_twice(tab, each(0ms, 80ms, 300ms))
  expect texts(tab, ".order:last-child .seat-code") == ["V-4"]
  if each(false, true) {
    tab.click("Undo")
    expect saved_roster(tab) == lopsided()
  } else {
    wait(1s)
    tab.click("Move V-3 to order 2")
    expect texts(tab, ".order:last-child .seat-code") == ["V-3", "V-4"]
  }
}

const first_cross = css(".ranges li:first-child button")

test "a double click on one of two like times away removes one, and a later click the other" {
  var roster = light_and_noise(:two_nights, ["V-1"])
  _ = roster.enroll(enrollment_id(light, 1), 0)
  for _ in 0..2 { roster.add_absence("V-1", absence(1, 5)) }
  tab = open_with(roster, "/volunteers/V-1")
  tab.double_click(first_cross)
  expect texts(tab, ".ranges li") == ["Mar 1 to Mar 5 Away"]
  expect texts(tab, ".next-night button") == ["Book Sat, Mar 6"]
  wait(1s)
  tab.click(first_cross)
  expect texts(tab, ".next-night button") == ["Book Mon, Mar 1"]
}

test "a double tap on one of two like closures removes one" {
  set_time_limit(120s)
  var roster = light_and_noise(:two_nights, [])
  for _ in 0..2 { roster.add_bed_range(lab_range(1, 5, 0)) }
  tab = open_with(roster, "/lab")
  tab.resize(390, 800)
  tab.tap(first_cross)
  wait(each(0ms, 80ms, 300ms))
  tab.tap(first_cross)
  expect texts(tab, ".ranges li") == ["Mar 1 to Mar 5 Closed"]
}

// A center in which most buttons have another like them to follow. V-5 and V-6 were booked in Noise
// for last night, V-7 and V-8 are waiting for a date there, and V-9 is in no study. V-1 and V-2 are
// booked in Light for tonight.
fn in_pairs() -> Roster {
  var roster = lopsided()
  for number in 5..=9 { roster.add_volunteer(code_of(number), "") }
  for number in 5..=8 { _ = roster.enroll(enrollment_id(noise, number), 0) }
  for number in 1..=2 {
    roster.book(enrollment_id(light, number), march(1), march(1))
    roster.book(enrollment_id(noise, number + 4), february(28), february(1))
    roster.add_absence("V-7", absence(20, 21))
    roster.add_bed_range(lab_range(25, 26, 0))
  }

  roster
}

// `clicks` lead to the button that's doubled. `acts` says whether one click on that changes the
// register.
table Press    | address: Str      | clicks: List<Text>                      | doubled: Text               | acts: Bool = true {
  complete     | "/"               | []                                      | "Completed: V-5 on Feb 28"
  cancel       | "/"               | []                                      | "Didn't come: V-5 on Feb 28"
  book         | "/"               | []                                      | "Book Mon, Mar 1, the earliest for V-7 in Noise"
  record       | "/"               | ["Spoiled: V-5 on Feb 28"]              | "Record night"
  own_complete | "/volunteers/V-5" | []                                      | "Completed: V-5 on Feb 28"
  own_cancel   | "/volunteers/V-3" | []                                      | "Cancel booking"
  own_book     | "/volunteers/V-7" | []                                      | "Book Mon, Mar 1, the earliest for V-7 in Noise"
  pick_date    | "/volunteers/V-3" | []                                      | "Book Wed, Mar 17"
  own_move     | "/volunteers/V-3" | ["More for Light"]                      | "Move to order 2"
  join         | "/volunteers/V-7" | ["Join a study"]                        | "Light 4 open places"
  drop_out     | "/volunteers/V-3" | ["More for Light"]                      | "Drop out"                  | false
  answer       | "/volunteers/V-1" | ["Book Wed, Mar 17"]                    | "It hasn't begun"
  first_answer | "/studies/1"      | ["More for this study", "Remove study", "Remove"] | "It hasn't begun" | false
  remove       | "/studies/1"      | ["More for this study", "Remove study"] | "Remove"                    | false
  move         | "/studies/1"      | []                                      | "Move V-4 to order 2"
  time_away    | "/volunteers/V-7" | []                                      | first_cross
  closure      | "/lab"            | []                                      | first_cross
  weekdays     | "/volunteers/V-7" | ["Edit weekdays", "Monday"]             | "Save"
  add          | "/volunteers"     | ["New volunteer"]                       | "Add volunteer"
}

test "a double click on a button changes no more than one click would" {
  set_time_limit(120s)
  press = Press.all[each(0..Press.all.size)]
  tab = open_with(in_pairs(), press.address)
  click_each(tab, press.clicks)
  wait(1s)
  tab.double_click(press.doubled)
  expect (saved_roster(tab) != in_pairs()) == press.acts
  if press == :first_answer {
    expect question(tab) == "Has tonight begun for V-2 in Light?"
  }

  if press.acts { tab.click("Undo") }
  expect saved_roster(tab) == in_pairs()
}

test "a double click on a match in Find doesn't book the date that comes up under it" {
  set_time_limit(120s)
  tab = open_with(in_pairs(), "/volunteers/V-3")
  tab.press("ctrl+k")
  code = each("V-4", "V-7")
  tab.double_click(css("[role=option]", text: code))
  expect saved_roster(tab) == in_pairs() and texts(tab, "h1") == [code]
}

test "a double click on a listed code doesn't press the button that comes up under it" {
  set_time_limit(120s)
  tab = open_with(light_and_noise(:two_nights, ["V-1", "V-2", "V-3", "V-4"]), "/studies/1")
  tab.resize(390, 800)
  start_enrolling(tab, "V")
  option = css("[role=option]:nth-child({each(1..=5)})")
  tab.point_at(option, 250.0, 15.0)
  tab.double_click(option)
  expect saved_roster(tab).enrollments.is_empty() and tab.is_visible("Cancel")
}

test "both clicks count on Undo, Redo and a button that changes nothing" {
  tab = open_with(in_pairs(), "/volunteers/V-3")
  for target in ["Book Wed, Mar 17", "Book Thu, Mar 18"] { tab.click(target) }
  rebooked = saved_roster(tab)
  tab.double_click("Undo")
  expect saved_roster(tab) == in_pairs()
  tab.double_click("Redo")
  expect saved_roster(tab) == rebooked
  tab.double_click("Later weeks")
  expect texts(tab, ".span") == ["Apr 18 – May 29, 2027"]
}

test "quick clicks on two buttons both count, and so do quick keys on one" {
  tab = open_with(in_pairs(), "/")
  for code in ["V-5", "V-6"] { tab.click("Completed: {code} on Feb 28") }
  expect texts(tab, ".to-record a") == []
  tab.visit("/lab")
  tab.click(first_cross)
  tab.press("enter")
  expect texts(tab, ".ranges li") == []
}

test "a button that opens a form can be clicked again as soon as Enter has sent that" {
  tab = open_with(light_and_noise(:two_nights, []), "/studies/1")
  for code in ["A", "B"] {
    start_enrolling(tab, code)
    tab.press("enter")
  }

  expect texts(tab, ".seat-code").sorted() == ["A", "B"]
}
