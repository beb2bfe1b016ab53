import test_tabs { css, open_tab }
import ../browsing { lab_night, open_center, open_with }
import ../rules/helpers { enrollment_id, february, lab_range, light, march, with_pair_booked }

with test_tabs

test "each night shows who's in, and the beds taken" {
  var roster = with_pair_booked(3)
  roster.book(enrollment_id(light, 3), march(4), march(1))
  roster.book(enrollment_id(light, 4), march(5), march(1))
  roster.record(enrollment_id(light, 5), february(28), :spoiled, "", march(1))
  roster.add_bed_range(lab_range(3, 3, 1))
  roster.add_bed_range(lab_range(5, 5, 0, "Repairs"))
  tab = open_with(roster, "/")
  tab.click("Lab")
  expect february(28).through(march(6)).map(date => lab_night(tab, date)) == [
    ["1 of 0 Closed", "A V-5"],
    ["0 of 2"],
    ["0 of 2"],
    ["2 of 1", "A V-1 B V-2"],
    ["1 of 2", "C V-3"],
    ["1 of 0 Closed Repairs", "D V-4"],
    ["Closed"],
  ]
}

test "a night with no limit says so, and still counts who's in" {
  tab = open_center("/lab")
  expect lab_night(tab, march(1)) == ["1 in, no limit", "D V-4"]
  expect lab_night(tab, march(2)) == ["No limit"]
}

test "the calendar is paged through, six weeks at a time" {
  tab = open_tab("/lab")
  expect tab.is_visible("Feb 28 – Apr 10, 2027") and tab.count(css("li[data-date]")) == 42
  tab.click("Later weeks")
  expect tab.is_visible("Apr 11 – May 22, 2027")
  tab.click("Today")
  tab.click("Earlier weeks")
  expect tab.is_visible("Jan 17 – Feb 27, 2027")
}
