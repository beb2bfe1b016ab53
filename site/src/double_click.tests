import test_tabs { BrowserTab, css, wait }
import ./browsing { open_with, saved_roster, texts }
import ./rules/helpers { absence, code_of, enrollment_id, lab_range, light, march, two_studies }
import ./rules/roster { Roster }

with test_tabs

// Clicks a control, and then whatever is in its place after `pause`.
fn click_twice(tab: BrowserTab, target: Str, pause: Duration) {
  tab.hover(target)
  for time in [0ms, pause] {
    wait(time)
    tab.pointer_down()
    tab.pointer_up()
  }
}

// V-1 to V-4 all have Light's first order, and are booked for March 10.
fn lopsided() -> Roster {
  var roster = two_studies(List.filled_by(8, at => code_of(at + 1)))
  for number in 1..=4 {
    for joiner in [number, number + 4] { _ = roster.enroll(enrollment_id(light, joiner), 0) }
    roster.book(enrollment_id(light, number), march(10), march(1))
  }

  for number in 5..=8 { roster.remove_volunteer(code_of(number), march(1)) }
  roster
}

test "a double click on a suggested move moves one volunteer, and a later click another" {
  set_time_limit(120s)
  tab = open_with(lopsided(), "/studies/1")
  click_twice(tab, "Move V-4 to order 2", each(0ms, 80ms, 300ms))
  expect texts(tab, ".order:last-child .seat-code") == ["V-4"]
  if each(false, true) {
    tab.click("Undo")
    expect saved_roster(tab) == lopsided()
  } else {
    wait(1s)
    tab.click("Move V-3 to order 2")
    expect texts(tab, ".order:last-child .seat-code") == ["V-3", "V-4"]
  }
}

const first_cross = ".ranges li:first-child button"

test "a double click on one of two like times away removes one, and a later click the other" {
  var roster = two_studies(["V-1"])
  _ = roster.enroll(enrollment_id(light, 1), 0)
  for _ in 0..2 { roster.add_absence("V-1", absence(1, 5)) }
  tab = open_with(roster, "/volunteers/V-1")
  tab.double_click(css(first_cross))
  expect texts(tab, ".ranges li") == ["Mar 1 to Mar 5 Away"]
  expect texts(tab, ".next-night button") == ["Book Sat, Mar 6"]
  wait(1s)
  tab.click(css(first_cross))
  expect texts(tab, ".next-night button") == ["Book Mon, Mar 1"]
}

test "a double tap on one of two like closures removes one" {
  set_time_limit(120s)
  var roster = two_studies([])
  for _ in 0..2 { roster.add_bed_range(lab_range(1, 5, 0)) }
  tab = open_with(roster, "/lab")
  tab.resize(390, 800)
  tab.tap(css(first_cross))
  wait(each(0ms, 80ms, 300ms))
  tab.tap(css(first_cross))
  expect texts(tab, ".ranges li") == ["Mar 1 to Mar 5 Closed"]
}
