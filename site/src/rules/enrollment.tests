import ./helpers { march }

test "a spoiled night is repeated before the order goes on" {
  var enrollment = Enrollment(2)
  enrollment.record(march(1), :completed, "")
  enrollment.record(march(5), :spoiled, "Fire alarm")
  expect enrollment.completed_count() == 1
  enrollment.record(march(9), :completed, "")
  expect enrollment.nights.map(night => night.step) == [0, 1, 1]
}

test "a spoiled first night starts the order, and a booking doesn't" {
  var enrollment = Enrollment(0)
  enrollment.book(march(1))
  expect not enrollment.has_started()
  enrollment.record(march(1), :spoiled, "")
  expect enrollment.has_started() and enrollment.booking is none
}

test "recording an earlier night leaves a later booking alone" {
  var enrollment = Enrollment(0)
  enrollment.book(march(9))
  enrollment.record(march(8), :completed, "")
  expect enrollment.booking == march(9)
}

test "any completed night can be spoiled, and the earliest step without one comes next" {
  var enrollment = Enrollment(0)
  for day in [1, 5, 9] { enrollment.record(march(day), :completed, "") }
  enrollment.record(march(13), :spoiled, "Fever")
  enrollment.spoil(1, "Lost file")
  expect enrollment.nights.map(night => night.note) == ["", "Lost file", "", "Fever"]
  expect enrollment.completed_count() == 2 and enrollment.next_step() == 1
  enrollment.record(march(17), :completed, "")
  expect enrollment.nights.map(night => night.step) == [0, 1, 2, 3, 1]
  expect enrollment.next_step() == 3
}

test "a dropout gives up their place and their booking" {
  var enrollment = Enrollment(1)
  enrollment.book(march(9))
  expect enrollment.fills(1) and not enrollment.fills(0)
  enrollment.drop_out()
  expect not enrollment.fills(1) and enrollment.booking is none
}
