import ./helpers { center, enrollment_id, light, march, noise }

test "progress leaves out spoiled nights, and the nights of dropouts" {
  expect progress(center(), light)
    == Progress { filled: 4, finished: 1, completed_nights: 5, spoiled_nights: 1 }
}

test "orders are nearly even while they differ by one at most" {
  expect evenness([0, 0]) == :empty and evenness([2, 2]) == :even
  expect evenness([1, 0, 1]) == :nearly_even and evenness([2, 1, 0]) == :uneven
}

test "a move is suggested only if it helps, and only for someone who hasn't started" {
  var roster = center()
  mover = enrollment_id(light, 5)
  expect helpful_move(roster, light, march(1)) == Move { id: mover, to: 2 }
  expect helpful_move(roster, noise, march(1)) is none
  roster.record(mover, march(1), :spoiled, "", march(1))
  expect helpful_move(roster, light, march(1)) is none
}

test "each night's conditions are counted from the orders that are filled" {
  study = center().studies[light]
  expect condition_counts(study, [2, 1, 0, 1], 0) == [2, 1, 0, 1]
  expect condition_counts(study, [2, 1, 0, 1], 2) == [1, 0, 1, 2]
}
