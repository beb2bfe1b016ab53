import ./balance
import ./beds
import ./helpers { march }

test "the example has something of everything to try, on any day of the week" {
  today = march(each(1, 2, 3, 4, 5, 6, 7, 200))
  roster = center(today)
  standings = roster.enrollments.keys().map(id => diary.standing(roster, id, today))
  expect standings.has(:unbooked) and standings.has(:booked(today))
  expect standings.has(:finished) and standings.has(:dropped_out)
  expect standings.any(it => it is :unrecorded(_))
  expect diary.all_nights(roster).any(night => night.status == :spoiled)
  expect standings.count(it => it is :flagged(_, _)) == 1
  ahead = today.through(today.plus_days(20) else today)
  hindrances = ahead.flat_map(date => beds.hindrances(roster, "V-018", date))
  expect hindrances.any(it => it is :closed(_)) and hindrances.any(it => it is :full(_))
  expect hindrances.any(it => it is :cannot_come(_, _))
  expect balance.helpful_move(roster, light, today) is not none
}
