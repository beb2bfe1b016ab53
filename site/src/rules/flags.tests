import ./helpers { absence, enrollment_id, lab_range, light, march, with_pair_booked }

test "a change is made only once each booking that it flags has been told of" {
  var roster = with_pair_booked(3)
  both = [enrollment_id(light, 1), enrollment_id(light, 2)]
  range = lab_range(3, 3, 1)
  expect apply(
    edit roster,
    march(1),
    Answers { accepted_flags: both[..each(0, 1)] },
    it => it.add_bed_range(range),
  ) fails :would_flag([_, _])
  expect roster == with_pair_booked(3)
  apply(edit roster, march(1), Answers { accepted_flags: both }, it => it.add_bed_range(range))
  expect roster.lab.ranges == [range]
}

test "a booking that's flagged already isn't counted again" {
  var roster = with_pair_booked(3)
  roster.add_absence("V-1", absence(3, 3))
  var after = copy roster
  after.add_bed_range(lab_range(3, 3, 0))
  expect newly_flagged(roster, after, march(1)) == [enrollment_id(light, 2)]
  expect newly_flagged(roster, after, march(4)) == []
}
