// What the tests share: dates, ids and rosters to start from.
import time { Date }
import ./availability { Absence }
import ./lab { BedRange, Beds, WeekBeds }
import ./roster { EnrollmentId, Roster }
import ./span { Span }
import ./study { Places, Rest, Study, StudyId }
import ./volunteer { Code }

// Returns a day of March 2027, or of the months round it if `day` is outside 1 to 31.
pub fn march(day: Int) -> Date {
  Date { year: 2027, month: 3, day: 1 }.plus_days(day - 1) else panic("that's no date")
}

pub fn february(day: Int) -> Date { march(day - 28) }

pub fn code_of(number: Int) -> Code { Code.of("V-{number}") else panic("that's no code") }

// Returns V-1, V-2 and so on.
pub fn first_codes(count: Size) -> List<Code> { List.filled_by(count, at => code_of(at + 1)) }

pub fn enrollment_id(study: StudyId, volunteer: Int) -> EnrollmentId {
  EnrollmentId { study, code: code_of(volunteer) }
}

// Returns a roster whose volunteers are V-1, V-2 and so on.
pub fn roster_with(volunteers: Int = 0) -> Roster {
  var roster = Roster()
  for number in 1..=volunteers { roster.add_volunteer(code_of(number), "") }
  roster
}

pub fn study_of(
  conditions: Size = 2,
  rest: Rest = 2,
  places: Places = 2,
  title: Str = "A study",
) -> Study {
  names = List.filled_by(conditions, at => "Condition {at + 1}")
  Study { title, conditions: names, rest, places_per_order: places }
}

pub fn set_rest(edit roster: Roster, id: StudyId, rest: Rest) {
  seen = copy roster.studies[id]
  roster.revise_study(id, seen, Study { ..seen, rest })
}

pub const two_beds_on_weekdays: WeekBeds = [2, 2, 2, 2, 2, 0, 0]

// `first` and `last` are days of March.
pub fn lab_range(first: Int, last: Int, beds: Beds, reason: Str = "") -> BedRange {
  BedRange { span: Span { first: march(first), last: march(last) }, beds, reason }
}

pub fn absence(first: Int, last: Int, reason: Str = "") -> Absence {
  Absence { span: Span { first: march(first), last: march(last) }, reason }
}

pub const light = StudyId(1)
pub const noise = StudyId(2)

// Light always has two nights of rest, and Noise has five, under Quiet and Traffic. A test picks
// the design by whether it needs many nights, or many volunteers in one order. Places are per
// order.
pub table Design | light_conditions: List<Text>    | light_places: Places | noise_places: Places {
  four_nights    | ["Dark", "Dim", "Warm", "Blue"] | 2                    | 1
  two_nights     | ["Dark", "Dim"]                 | 4                    | 2
}

// Returns a center that has Light and Noise, which nobody has joined. Its beds have no limit, and
// its volunteers are added in the order given.
pub fn light_and_noise(design: Design, codes: [Code]) -> Roster {
  var roster = Roster()
  for code in codes { roster.add_volunteer(code, "") }
  _ = roster.add_study(Study {
    title: "Light",
    conditions: design.light_conditions,
    rest: 2,
    places_per_order: design.light_places,
  })

  _ = roster.add_study(Study {
    title: "Noise",
    conditions: ["Quiet", "Traffic"],
    rest: 5,
    places_per_order: design.noise_places,
  })

  roster
}

// Returns a center in which V-1 has the first order of a two-night Light, and is booked for `date`.
pub fn booked_in_light(date: Date, codes: [Code] = ["V-1"]) -> Roster {
  var roster = light_and_noise(:two_nights, codes)
  _ = roster.enroll(enrollment_id(light, 1), 0)
  roster.book(enrollment_id(light, 1), date, february(1))
  roster
}

// Returns a center whose lab has 2 beds from Monday to Friday, and is closed at weekends. V-1 to
// V-5 are in a four-night Light, V-1 is also in Noise, and nobody has a night or a booking.
pub fn small_lab() -> Roster {
  var roster = light_and_noise(:four_nights, first_codes(5))
  roster.set_weekday_beds([none; 7], two_beds_on_weekdays)
  for number in 1..=5 { _ = roster.enroll(enrollment_id(light, number), 0) }
  _ = roster.enroll(enrollment_id(noise, 1), 0)
  roster
}

// Returns `small_lab`, with V-1 and V-2 booked in Light for a day of March.
pub fn with_pair_booked(day: Int) -> Roster {
  var roster = small_lab()
  for number in 1..=2 {
    roster.book(enrollment_id(light, number), march(day), march(1))
  }

  roster
}

// Returns a center whose lab has 2 beds from Monday to Friday, and is closed at weekends. V-1 to
// V-8 fill a four-night Light: V-1 and V-5 have its first order, V-2 and V-6 its second, and so on.
// V-9 is in no study, and nobody has a night or a booking. With fewer `members`, the last of them
// never joined.
pub fn full_light(members: Int = 8) -> Roster {
  var roster = light_and_noise(:four_nights, first_codes(9))
  roster.set_weekday_beds([none; 7], two_beds_on_weekdays)
  for number in 1..=members { _ = roster.enroll(enrollment_id(light, number), 0) }
  roster
}

// Returns `full_light`, once V-2 has completed February 22, and V-2 and V-3 are booked for March 3.
pub fn full_light_booked() -> Roster {
  var roster = full_light()
  roster.record(enrollment_id(light, 2), february(22), :completed, "", march(1))
  for number in [2, 3] {
    roster.book(enrollment_id(light, number), march(3), march(1))
  }

  roster
}

// Returns a center that has only V-1, who's in the first orders of a four-night Light and of
// Noise. They've completed these days of February in Light.
pub fn completed_on(days: [Int]) -> Roster {
  var roster = light_and_noise(:four_nights, ["V-1"])
  for study in [light, noise] { _ = roster.enroll(enrollment_id(study, 1), 0) }
  for day in days {
    roster.record(enrollment_id(light, 1), february(day), :completed, "", march(1))
  }

  roster
}

// Returns a center that has only V-1, who has finished a four-night Light. They had to repeat its
// first condition on February 24. They're in Noise too, and have no night there.
pub fn with_first_night_repeated() -> Roster {
  var roster = completed_on([10, 15, 20])
  id = enrollment_id(light, 1)
  roster.spoil(id, february(10), "", march(1))
  for day in [24, 28] { roster.record(id, february(day), :completed, "", march(1)) }
  roster
}

// Returns a small center, as it stands on Monday, March 1, which is the date in a page test.
//
// Light has the orders ABDC, BCAD, CDBA and DACB, with two places each and two nights of rest.
// - V-1, in the first, completed February 20 and had February 24 spoiled.
// - V-2, in the second, has finished.
// - V-3, in the third, dropped out after one night.
// - V-4, in the fourth, is booked for tonight.
// - V-5, in the first, has nothing booked yet.
//
// Noise has the orders AB and BA, with one place each and five nights of rest.
// - V-1, in the first, is booked for March 10.
// - V-6, in the second, was booked for last night.
//
// V-7 hasn't joined anything.
pub fn center() -> Roster {
  var roster = light_and_noise(:four_nights, first_codes(7))
  for number in 1..=5 { _ = roster.enroll(enrollment_id(light, number), 0) }
  for number in [1, 6] { _ = roster.enroll(enrollment_id(noise, number), 0) }

  today = march(1)
  roster.record(enrollment_id(light, 1), february(20), :completed, "", today)
  roster.record(enrollment_id(light, 1), february(24), :spoiled, "Fire alarm", today)
  for day in [1, 5, 9, 13] {
    roster.record(enrollment_id(light, 2), february(day), :completed, "", today)
  }

  roster.record(enrollment_id(light, 3), february(10), :completed, "", today)
  roster.drop_out(enrollment_id(light, 3), today)
  roster.book(enrollment_id(light, 4), today, today)
  roster.book(enrollment_id(noise, 1), march(10), today)
  roster.book(enrollment_id(noise, 6), february(28), february(20))
  roster
}
