import ./helpers { absence, march, roster_with }

const mondays_off: DaysOff = [true, false, false, false, false, false, false]

test "a volunteer can't come on their days off, or on either end of an absence" {
  it = Availability { days_off: mondays_off, absences: [absence(3, 5), absence(7, 7)] }
  expect march(1).through(march(9)).filter(date => it.allows(date)).map(date => date.day)
    == [2, 6, 9]
}

test "availability is one volunteer's own, and goes when they're removed" {
  var roster = roster_with(volunteers: 2)
  roster.set_days_off("V-1", [false; 7], mondays_off)
  roster.add_absence("V-1", absence(3, 5))
  roster.add_absence("V-2", absence(4, 4))
  roster.remove_volunteer("V-1", march(1))
  expect roster.add_absence("V-1", absence(3, 5)) fails :not_found
  expect roster.set_days_off("V-1", [false; 7], mondays_off) fails :not_found

  roster.add_volunteer("V-1", "")
  expect roster.availability_of("V-1") == Availability {}
  expect roster.availability_of("V-2") == Availability { absences: [absence(4, 4)] }
}

test "a change is refused if what it was made from has gone" {
  var roster = roster_with(volunteers: 1)
  roster.set_days_off("V-1", [false; 7], mondays_off)
  expect roster.set_days_off("V-1", [false; 7], [true; 7]) fails :edited_meanwhile
  roster.add_absence("V-1", absence(3, 5))
  roster.remove_absence("V-1", absence(3, 5))
  expect roster.remove_absence("V-1", absence(3, 5)) fails :not_found
}
