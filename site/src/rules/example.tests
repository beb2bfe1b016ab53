import ./balance
import ./helpers { march }

test "the example has something of everything to try" {
  today = march(each(1, 6, 200))
  roster = center(today)
  standings = roster.enrollments.keys().map(id => diary.standing(roster, id, today))
  expect standings.has(:unbooked) and standings.has(:booked(today))
  expect standings.has(:finished) and standings.has(:dropped_out)
  expect standings.any(it => it is :unrecorded(_))
  expect diary.all_nights(roster).any(night => night.status == :spoiled)
  expect balance.helpful_move(roster, light, today) is not none
}
