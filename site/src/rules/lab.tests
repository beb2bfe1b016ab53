import ./helpers { lab_range, march, two_beds_on_weekdays }
import ./roster { Roster }

// Returns the beds from Friday, March 5 to Tuesday, March 9.
fn long_weekend(lab: Lab) -> List<Beds?> { march(5).through(march(9)).map(it => lab.beds_on(it)) }

test "a night has its weekday's beds, and no limit at first" {
  expect long_weekend(Lab {}).all(beds => beds is none)
  expect long_weekend(Lab { weekdays: [1, none, 3, 4, 5, 0, 7] }) == [5, 0, 7, 1, none]
}

test "a range replaces the weekday's number, and the fewest beds apply where ranges overlap" {
  ranges: List<BedRange> = [
    lab_range(6, 8, 9, "Open day"), lab_range(7, 7, 1, "One nurse"), lab_range(7, 7, 1),
  ]
  lab = Lab { weekdays: two_beds_on_weekdays, ranges: each(ranges.reversed(), ranges) }
  expect long_weekend(lab) == [2, 9, 1, 9, 2]
  expect lab.reasons_on(march(7)) == ["One nurse"] and lab.reasons_on(march(9)) == []
}

test "a range covers 1 to 366 nights" {
  expect Span(march(5), march(5)).has(march(5))
  expect Span(march(1), march(366)).last == Date { year: 2028, month: 2, day: 29 }
  expect Span(march(5), march(4)) fails :ends_before_start
  expect Span(march(1), march(367)) fails :too_long
}

test "a range is removed by what it says, and only once" {
  var roster = Roster()
  (shut, short) = (lab_range(5, 6, 0), lab_range(5, 6, 1))
  for range in [shut, short, shut] { roster.add_bed_range(range) }
  roster.remove_bed_range(shut)
  expect roster.lab.ranges == [short, shut]
  roster.remove_bed_range(shut)
  expect roster.remove_bed_range(shut) fails :not_found
}

test "the weekdays aren't set over beds that weren't seen" {
  var roster = Roster()
  roster.set_weekday_beds([none; 7], two_beds_on_weekdays)
  expect roster.set_weekday_beds([none; 7], [4; 7]) fails :edited_meanwhile
}
