import ./helpers { center, enrollment_id, february, light, march, noise, set_rest }
import ./rest { Clash }

test "a volunteer's nights come in date order, each with its condition" {
  var roster = center()
  roster.book(enrollment_id(light, 1), march(20), march(1))
  expect nights_of(roster, "V-1").map(it => (it.date, it.id.study, it.condition, it.status)) == [
    (february(20), light, 0, Status.completed),
    (february(24), light, 1, Status.spoiled),
    (march(10), noise, 0, Status.booked),
    (march(20), light, 1, Status.booked),
  ]
  expect nights_of(roster, "V-7").is_empty() and all_nights(roster).size == 11
}

test "each enrollment has its standing" {
  roster = center()
  expect roster.enrollments.keys().map(id => standing(roster, id, march(1))) == [
    Standing.unbooked, :finished, :dropped_out, :booked(march(1)), :unbooked,
    :booked(march(10)), :unrecorded(february(28)),
  ]
}

test "a booking is flagged when its study's gap is lengthened past it" {
  var roster = center()
  id = enrollment_id(noise, 1)
  set_rest(edit roster, noise, 13)
  expect standing(roster, id, march(1)) is :booked(_)
  set_rest(edit roster, noise, 14)
  expect standing(roster, id, march(1))
    is :flagged(_, :too_close(Clash { rest: 14, is_booking: false, .. }))
}
