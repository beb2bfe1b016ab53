// A made-up sleep center, for a first look at the page. Its past weeks are played through the same
// rules as a real one's, and always end on the day that it's asked for.
import random
import time { Date }
import ./availability { Absence }
import ./diary
import ./lab { BedRange, WeekBeds }
import ./rest
import ./roster { EnrollmentId, Roster }
import ./span { Span }
import ./study { Study, StudyId }
import ./volunteer { Code }

const days_played = 30
const weekday_beds: WeekBeds = [3, 3, 3, 3, 3, 0, 0]

const spoilers: List<Text> = [
  "An electrode came loose",
  "Fire alarm at 3 am",
  "Had coffee after noon",
  "The lamp's timer failed",
]

const light = StudyId(1)
const noise = StudyId(2)
const warmth = StudyId(3)

const studies: List<Study> = [
  Study {
    title: "Evening light",
    conditions: ["Darkness", "Dim light", "Room light", "Tablet screen"],
    rest: 3,
    places_per_order: 3,
  },
  Study {
    title: "Background noise",
    conditions: ["Silence", "Traffic", "Pink noise"],
    rest: 2,
    places_per_order: 2,
  },
  Study {
    title: "Room warmth",
    conditions: ["Cool, 17 °C", "Warm, 26 °C"],
    rest: 6,
    places_per_order: 3,
  },
]

// Each is a day, a volunteer and a study. They join it that day, or leave it if they are in it.
const story: List<(Int, Int, StudyId)> = [
  (0, 1, light), (0, 2, light), (1, 3, light), (2, 4, light), (4, 5, noise), (5, 6, noise),
  (7, 7, light), (9, 8, light), (11, 9, noise), (13, 10, light), (14, 11, light), (15, 12, noise),
  (16, 13, warmth), (17, 1, warmth), (19, 14, noise), (20, 10, noise), (22, 17, noise),
  (23, 11, warmth), (25, 5, warmth), (26, 16, noise), (29, 15, light), (29, 8, light),
  (30, 18, noise),
]

const notes: List<(Int, Text)> = [
  (2, "Prefers Fridays"),
  (8, "Moving away in the spring"),
  (10, "Needs the step-free room"),
  (11, "Can come at short notice"),
  (14, "Arrives after 9 pm"),
  (19, "Screened, and waiting for a study"),
]

fn code_of(number: Int) -> Code {
  Code.of("V-{number.zero_pad(3)}") else panic("that's a code")
}

pub fn center(today: Date) -> Roster {
  play(today) catch _ { panic("the example keeps the rules") }
}

fn play(today: Date) -> Roster {
  var roster = Roster(), dice = random.new(1)
  for study in studies { _ = roster.add_study(study) }
  for number in 1..=20 { roster.add_volunteer(code_of(number), "") }
  for (number, note) in notes { roster.set_note(code_of(number), "", note) }
  plan_ahead(edit roster, today)

  for day in 0..=days_played {
    date = today.plus_days(day - days_played) else continue

    // The last morning's work is left for the visitor.
    if day < days_played { record_last_night(edit roster, date, edit dice) }
    for (_, number, study) in story.filter(event => event.0 == day) {
      id = EnrollmentId { study, code: code_of(number) }
      if roster.enrollments.has(id) { roster.drop_out(id, date) } else { _ = roster.enroll(id, 0) }
    }

    if day < days_played - 1 { book_everyone(edit roster, date, edit dice) }
  }

  upset_a_booking(edit roster)
  roster
}

// Returns a range of nights, which are counted from today.
fn span_of(today: Date, first: Int, last: Int) -> Span {
  Span(today.plus_days(first) else today, today.plus_days(last) else today)
}

fn plan_ahead(edit roster: Roster, today: Date) {
  roster.set_weekday_beds([none; 7], weekday_beds)

  // The latest weekend is open, so that tonight and last night have sleepers on any day.
  saturday = -((today.weekday() + 1) % 7)
  weekend = span_of(today, saturday, saturday + 1)
  roster.add_bed_range(BedRange { span: weekend, beds: 2, reason: "Extra weekend" })

  monday = 15 - today.weekday()
  repairs = span_of(today, monday, monday + 1)
  roster.add_bed_range(BedRange { span: repairs, beds: 0, reason: "Repairs" })
  roster.set_days_off(code_of(18), [false; 7], [false, true, false, true, false, false, false])
  roster.add_absence(code_of(18), Absence { span: span_of(today, 16, 22), reason: "Exams" })
}

// Whoever is booked furthest ahead turns out to be away, which leaves a flag to deal with.
fn upset_a_booking(edit roster: Roster) {
  night = diary.all_nights(roster).last() else return
  roster.add_absence(night.id.code, Absence {
    span: Span(night.date, night.date),
    reason: "A wedding",
  })
}

fn record_last_night(edit roster: Roster, today: Date, edit dice: random.Rng) {
  for id in roster.enrollments.keys() {
    :unrecorded(date) = diary.standing(roster, id, today) else continue
    if dice.below(9) == 0 {
      roster.record(id, date, :spoiled, spoilers[dice.below(spoilers.size)], today)
    } else {
      roster.record(id, date, :completed, "", today)
    }
  }
}

// People seldom take the very first date that they're offered.
fn book_everyone(edit roster: Roster, today: Date, edit dice: random.Rng) {
  for id in roster.enrollments.keys() {
    if diary.standing(roster, id, today) != :unbooked { continue }
    from = rest.earliest(roster, id, today)?.plus_days(1 + dice.below(5)) else continue
    date = rest.earliest(roster, id, from) else continue
    roster.book(id, date, today)
  }
}
