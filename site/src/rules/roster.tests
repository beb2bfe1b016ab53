import ./helpers {
  center, completed_on, enrollment_id, february, light, march, noise, roster_with, study_of,
}

test "every order gets a volunteer before any gets a second" (draws: [u8; 8]) {
  var roster = roster_with(volunteers: 9)
  study = roster.add_study(study_of(conditions: 4, places: 2))
  for at, draw in draws {
    _ = roster.enroll(enrollment_id(study, at + 1), draw)
    if at == 3 { expect roster.fill_counts(study) == [1, 1, 1, 1] }
  }

  expect roster.fill_counts(study) == [2, 2, 2, 2]
  expect roster.enroll(enrollment_id(study, 9), 0) fails :study_full
}

test "the draw picks among the tied orders" {
  draw = each(0, 1, 2, 3)
  var roster = roster_with(volunteers: 1)
  study = roster.add_study(study_of(conditions: 4))
  expect roster.enroll(enrollment_id(study, 1), draw) == draw
}

test "a dropout's place goes to the next newcomer" {
  var roster = roster_with(volunteers: 3)
  study = roster.add_study(study_of(conditions: 2, places: 1))
  _ = roster.enroll(enrollment_id(study, 1), 0)
  order = roster.enroll(enrollment_id(study, 2), 0)
  roster.drop_out(enrollment_id(study, 2), march(1))
  expect roster.enroll(enrollment_id(study, 3), 0) == order
}

test "nobody is registered twice, or enrolled twice in one study" {
  var roster = roster_with(volunteers: 1)
  study = roster.add_study(study_of(conditions: 2))
  expect roster.add_volunteer("V-1", "") fails :code_taken
  _ = roster.enroll(enrollment_id(study, 1), 0)
  expect roster.enroll(enrollment_id(study, 1), 0) fails :already_enrolled
  expect roster.enroll(enrollment_id(study, 2), 0) fails :not_found
}

test "someone who hasn't started can move only to an emptier order" {
  var roster = roster_with(volunteers: 4)
  study = roster.add_study(study_of(conditions: 2))
  for number in 1..=4 { _ = roster.enroll(enrollment_id(study, number), 0) }
  expect roster.move(enrollment_id(study, 1), 1, march(1)) fails :order_not_emptier
  for number in [2, 4] { roster.drop_out(enrollment_id(study, number), march(1)) }
  expect roster.fill_counts(study) == [2, 0]
  roster.move(enrollment_id(study, 1), 1, march(1))
  expect roster.fill_counts(study) == [1, 1]
}

test "a first night fixes the order, even if it's spoiled" {
  var roster = roster_with(volunteers: 1)
  id = enrollment_id(roster.add_study(study_of()), 1)
  _ = roster.enroll(id, 0)
  roster.record(id, march(1), each(Outcome.completed, Outcome.spoiled), "", march(2))
  expect roster.move(id, 1, march(2)) fails :order_fixed
}

test "dropping out and coming back is no way round a fixed order" {
  var roster = roster_with(volunteers: 3)
  study = roster.add_study(study_of(conditions: 2, places: 1))
  id = enrollment_id(study, 1)
  _ = roster.enroll(id, 0)
  roster.record(id, march(1), :completed, "", march(2))
  roster.drop_out(id, march(2))
  expect roster.enroll(enrollment_id(study, 2), 0) == 0
  expect roster.enroll(id, 1) fails :order_full
  roster.drop_out(enrollment_id(study, 2), march(2))
  expect roster.enroll(id, 1) == 0 and roster.enrollments[id].completed_count() == 1
}

test "only completed nights finish a study" {
  var roster = roster_with(volunteers: 1)
  id = enrollment_id(roster.add_study(study_of(conditions: 2)), 1)
  _ = roster.enroll(id, 0)
  roster.record(id, march(1), :completed, "", march(20))
  roster.record(id, march(5), :spoiled, "", march(20))
  expect not roster.is_finished(id)
  roster.book(id, march(25), march(20))
  roster.record(id, march(9), :completed, "", march(20))
  expect roster.is_finished(id) and roster.enrollments[id].booking is none
  expect roster.record(id, march(13), :completed, "", march(20)) fails :finished

  roster.spoil(id, march(9), "", march(20))
  expect not roster.is_finished(id)
  expect roster.spoil(id, march(9), "", march(20)) fails :not_found
}

test "a night that can't have happened isn't recorded" {
  var roster = roster_with(volunteers: 1)
  first = enrollment_id(roster.add_study(study_of()), 1)
  second = enrollment_id(roster.add_study(study_of(title: "Another")), 1)
  for id in [first, second] { _ = roster.enroll(id, 0) }
  roster.record(first, march(5), :completed, "", march(9))
  expect roster.record(first, march(10), :completed, "", march(9)) fails :in_the_future
  expect roster.record(first, march(5), :completed, "", march(9)) fails :before_last_night
  expect roster.record(second, march(5), :completed, "", march(9)) fails :slept_elsewhere(_)
}

test "a study's conditions are fixed once someone has joined, and its places have to hold them" {
  var roster = roster_with(volunteers: 3)
  study = roster.add_study(study_of(conditions: 3))
  seen = study_of(conditions: 2)
  roster.revise_study(study, study_of(conditions: 3), seen)
  for number in 1..=3 { _ = roster.enroll(enrollment_id(study, number), 0) }
  expect roster.revise_study(study, seen, study_of(conditions: 3)) fails :conditions_fixed
  expect roster.revise_study(study, seen, study_of(places: 1)) fails :too_few_places(2)
  roster.revise_study(study, seen, study_of(rest: 9, places: 5))
  expect roster.studies[study].rest == 9
}

test "a volunteer or a study can be removed until it has a night on record" {
  var roster = roster_with(volunteers: 2)
  (used, unused) = (roster.add_study(study_of()), roster.add_study(study_of(title: "Another")))
  for study in [used, unused] {
    for number in 1..=2 { _ = roster.enroll(enrollment_id(study, number), 0) }
  }

  roster.record(enrollment_id(used, 1), march(1), :spoiled, "", march(1))
  expect roster.remove_volunteer("V-1", march(1)) fails :has_nights
  expect roster.remove_study(used, march(1)) fails :has_nights
  roster.remove_volunteer("V-2", march(1))
  roster.remove_study(unused, march(1))
  expect roster.enrollments.keys() == [enrollment_id(used, 1)]
}

test "a removal doesn't take away the rest of a night that may have been slept" {
  // V-6 was booked for Noise last night, and nobody has said how it went.
  var roster = center()
  id = enrollment_id(light, 6)
  _ = roster.enroll(id, 0)
  expect roster.remove_study(noise, march(1)) fails :booking_unsettled(_)
  expect roster.remove_volunteer("V-6", march(1)) fails :booking_unsettled(_)
  expect rest.earliest(roster, id, march(1)) == march(6)

  // On the day itself, it's tonight.apply that asks whether the night has begun.
  roster.remove_study(noise, february(28))
  expect rest.earliest(roster, id, march(1)) == march(1)
}

test "finishing on an earlier date doesn't take away the rest of a night that may have been slept" {
  // V-6 was booked for Noise last night, and two nights from before then are entered late.
  var roster = center()
  (in_noise, in_light) = (enrollment_id(noise, 6), enrollment_id(light, 6))
  _ = roster.enroll(in_light, 0)
  roster.record(in_noise, february(10), :completed, "", march(1))
  expect roster.record(in_noise, february(18), :completed, "", march(1)) fails :booking_unsettled(_)
  expect rest.earliest(roster, in_light, march(1)) == march(6)

  roster.cancel_booking(in_noise)
  roster.record(in_noise, february(18), :completed, "", march(1))
  expect roster.is_finished(in_noise) and rest.earliest(roster, in_light, march(1)) == march(1)
}

test "nobody is moved once their first night may have been slept" {
  var roster = center()
  id = enrollment_id(light, 5)
  roster.book(id, march(2), march(1))
  expect roster.emptier_orders(id, march(1)) == [2]
  for today in [march(2), march(3)] {
    expect roster.emptier_orders(id, today).is_empty()
    expect roster.move(id, 2, today) fails :booking_unsettled(_)
  }
}

test "an earlier night isn't spoiled while a later one waits to be recorded" {
  var roster = center()
  id = enrollment_id(light, 1)
  roster.book(id, march(2), march(1))
  expect roster.spoil(id, february(20), "", march(3)) fails :booking_unsettled(_)
  roster.spoil(id, february(20), "", march(2))
}

test "a corrected date stays between its neighbors, and off the nights of other studies" {
  var roster = completed_on([10, 15, 20])
  (id, today) = (enrollment_id(light, 1), march(1))
  roster.record(enrollment_id(noise, 1), february(12), :spoiled, "", today)
  roster.book(id, february(26), february(25))
  for (day, allowed) in [(15, "11 13 14 16 17 18 19"), (20, "16 17 18 19 21 22 23 24 25")] {
    taken = List.filled_by(35, at => at + 1).filter(to => {
      var tried = copy roster
      tried.correct_date(id, february(day), february(to), "", today) catch _ { return false }
      true
    })

    expect taken.map(to => "{to}").join(" ") == allowed
  }
}

test "a dropout's spoiled night keeps all but its date" {
  var roster = center()
  id = enrollment_id(light, 1)
  roster.drop_out(id, march(1))
  roster.correct_date(id, february(24), march(1), "Mistyped", march(1))
  expect roster.enrollments[id].nights[1]
    == Night { date: march(1), step: 1, outcome: :spoiled, note: "Fire alarm; Mistyped" }
  expect roster.correct_date(id, february(24), february(25), "", march(1)) fails :not_found
}

test "a title is taken whatever its case and outer spaces, until its study is removed" {
  var roster = roster_with()
  first = roster.add_study(study_of(title: "Éclairage"))
  title = each("éclairage", "\u{a0}ÉCLAIRAGE\t", "E\u{301}clairage")
  expect roster.add_study(study_of(title: title)) fails :title_taken
  roster.remove_study(first, march(1))
  expect roster.add_study(study_of(title: title)) succeeds
}
