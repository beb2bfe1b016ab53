import ./diary
import ./helpers {
  absence, enrollment_id, february, lab_range, light, march, noise, small_lab, with_pair_booked,
}
import ./rest
import ./study { StudyId }

fn suggestion(roster: Roster, study: StudyId, volunteer: Int) -> Date? {
  id = enrollment_id(study, volunteer)
  date = rest.earliest(roster, id, march(1))
  expect rest.earliest_for_each(roster, [id], march(1)) == [date]
  date
}

fn standing_of(roster: Roster, volunteer: Int) -> diary.Standing {
  diary.standing(roster, enrollment_id(light, volunteer), march(1))
}

test "a night that's on record keeps its bed, even once it's spoiled and they've dropped out" {
  var roster = small_lab()
  (first, second) = (enrollment_id(noise, 1), enrollment_id(light, 2))
  for id in [first, second] { roster.book(id, march(1), march(1)) }
  roster.record(first, march(1), :spoiled, "", march(1))
  roster.drop_out(first, march(1))
  expect suggestion(roster, light, 3) == march(2)
  expect roster.book(enrollment_id(light, 3), march(1), march(1)) fails :full(_)
  expect suggestion(roster, light, 2) == march(1)
  roster.cancel_booking(second)
  expect suggestion(roster, light, 3) == march(1)
}

test "someone with a night and a booking on one date takes one bed" {
  var roster = small_lab()
  roster.book(enrollment_id(noise, 1), march(1), march(1))
  roster.record(enrollment_id(light, 1), march(1), :completed, "", march(1))
  expect taken(roster, march(1)) == 1 and free_for(roster, "V-2", march(1)) == 1
}

test "a suggestion follows the volunteer's availability and the lab's ranges, in every study" {
  var roster = small_lab()
  study = each(light, noise)
  roster.set_days_off("V-1", [false; 7], [true, true, true, true, false, false, false])
  roster.add_absence("V-1", absence(5, 12))
  expect suggestion(roster, study, 1) == march(19) and suggestion(roster, light, 2) == march(1)
  roster.add_bed_range(lab_range(13, 14, 1))
  expect suggestion(roster, study, 1) == march(13)
  roster.add_bed_range(lab_range(8, 13, 0))
  expect suggestion(roster, study, 1) == march(14)
  for range in copy roster.lab.ranges { roster.remove_bed_range(range) }
  expect suggestion(roster, study, 1) == march(19)
}

test "a date is suggested up to 730 days ahead, and a later one can still be booked" {
  var roster = small_lab()
  roster.set_weekday_beds(roster.lab.weekdays, [0; 7])
  roster.add_bed_range(lab_range(732, 732, 1))
  expect suggestion(roster, light, 1) is none
  roster.book(enrollment_id(light, 2), march(732), march(1))
  roster.add_bed_range(lab_range(731, 731, 1))
  expect suggestion(roster, light, 1) == march(731)
}

test "every booking on an overfull night is flagged, until enough have gone" {
  var roster = with_pair_booked(3)
  expect [1, 2].all(who => standing_of(roster, who) == :booked(march(3)))
  roster.add_bed_range(lab_range(3, 3, 1))
  expect [1, 2].all(who => standing_of(roster, who) == :flagged(march(3), :full(march(3))))
  roster.book(enrollment_id(light, 2), march(4), march(1))
  expect [1, 2].all(who => standing_of(roster, who) is :booked(_))
}

test "a booking that has passed isn't flagged, whatever has changed" {
  var roster = small_lab()
  roster.book(enrollment_id(light, 1), february(26), february(20))
  roster.add_bed_range(lab_range(-2, 2, 0))
  roster.add_absence("V-1", absence(-2, 2))
  expect standing_of(roster, 1) == :unrecorded(february(26))
}
