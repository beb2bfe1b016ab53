import ./helpers { enrollment_id, march, roster_with, study_of }

fn fill_counts(roster: Roster, study: StudyId) -> List<Size> {
  List.filled_by(roster.studies[study].order_count(), order => roster.filled(study, order))
}

test "every order gets a volunteer before any gets a second" (draws: [u8; 8]) {
  var roster = roster_with(volunteers: 9)
  study = roster.add_study(study_of(conditions: 4, places: 2))
  for at, draw in draws {
    _ = roster.enroll(enrollment_id(study, at + 1), draw)
    if at == 3 { expect fill_counts(roster, study) == [1, 1, 1, 1] }
  }

  expect fill_counts(roster, study) == [2, 2, 2, 2]
  expect roster.enroll(enrollment_id(study, 9), 0) fails :study_full
}

test "the draw picks among the tied orders" {
  draw = each(0, 1, 2, 3)
  var roster = roster_with(volunteers: 1)
  study = roster.add_study(study_of(conditions: 4))
  expect roster.enroll(enrollment_id(study, 1), draw) == draw
}

test "a dropout's place goes to the next newcomer" {
  var roster = roster_with(volunteers: 3)
  study = roster.add_study(study_of(conditions: 2, places: 1))
  _ = roster.enroll(enrollment_id(study, 1), 0)
  order = roster.enroll(enrollment_id(study, 2), 0)
  roster.drop_out(enrollment_id(study, 2), march(1))
  expect roster.enroll(enrollment_id(study, 3), 0) == order
}

test "nobody is registered twice, or enrolled twice in one study" {
  var roster = roster_with(volunteers: 1)
  study = roster.add_study(study_of(conditions: 2))
  expect roster.add_volunteer("V-1", "") fails :code_taken
  _ = roster.enroll(enrollment_id(study, 1), 0)
  expect roster.enroll(enrollment_id(study, 1), 0) fails :already_enrolled
  expect roster.enroll(enrollment_id(study, 2), 0) fails :not_found
}

test "someone who hasn't started can move only to an emptier order" {
  var roster = roster_with(volunteers: 4)
  study = roster.add_study(study_of(conditions: 2))
  for number in 1..=4 { _ = roster.enroll(enrollment_id(study, number), 0) }
  expect roster.move(enrollment_id(study, 1), 1) fails :order_not_emptier
  for number in [2, 4] { roster.drop_out(enrollment_id(study, number), march(1)) }
  expect fill_counts(roster, study) == [2, 0]
  roster.move(enrollment_id(study, 1), 1)
  expect fill_counts(roster, study) == [1, 1]
}
