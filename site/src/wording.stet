// The words that several screens share.
import locale
import time { Date }
import ./register
import ./rules/beds
import ./rules/diary { LabNight, NextStep, Standing }
import ./rules/refusal { Refusal }
import ./rules/rest { Clash }
import ./rules/roster { EnrollmentId, Roster }
import ./rules/span { Span }
import ./rules/study { Rest, StudyId }
import ./rules/volunteer { Code }

pub const code_rule =
  "A code has up to {volunteer.max_code_size} letters, digits and hyphens, and no spaces."

pub const no_date = "There's no allowed date in the next {rest.days_searched} days."

// Returns a date such as "Jan 8", with its year if that isn't this one.
pub fn month_and_day(date: Date) -> Text {
  locale.date(date, if date.year == register.today.year { :month_and_day } else { :medium })
}

// Returns a date such as "Fri, Jan 8".
pub fn short_date(date: Date) -> Text {
  "{locale.date(date, :short_weekday)}, {month_and_day(date)}"
}

// Returns a range such as "Jan 8 to Jan 12", or a single date.
pub fn dates(range: Span) -> Text {
  first = month_and_day(range.first)
  if range.first == range.last { first } else { "{first} to {month_and_day(range.last)}" }
}

// Returns words such as "V-1's night of Jan 8".
pub fn night_of(id: EnrollmentId, date: Date) -> Text {
  "{id.code}'s night of {month_and_day(date)}"
}

pub fn letter(condition: Size) -> Text { "ABCDEFGH"[condition..condition + 1] }

pub fn rest_gap(rest: Rest) -> Text {
  if rest == 0 { "no rest gap" } else { "{rest.with_noun("night", "nights")} of rest" }
}

pub fn title_of(roster: Roster, study: StudyId) -> Text {
  roster.studies.get(study)?.title else "another study"
}

pub fn explain_clash(roster: Roster, clash: Clash) -> Text {
  kind = if clash.is_booking { "booked" } else { "slept" }
  night = "the night {kind} for {title_of(roster, clash.study)} on {short_date(clash.date)}"
  if clash.rest == 0 {
    "Same date as {night}."
  } else {
    "Needs {rest_gap(clash.rest)} from {night}."
  }
}

pub fn warn_of_gaps(roster: Roster, gaps: [Clash]) -> Text {
  reasons = gaps.map(gap => explain_clash(roster, gap)).join(" ")
  "This breaks a rest gap, so record it only if it really happened. {reasons}"
}

// Returns the reasons that the coordinator gave, in brackets, to go after a few words.
fn given(reasons: [Text]) -> Text {
  words = reasons.filter(reason => not reason.is_empty())
  if words.is_empty() { "" } else { " ({words.join("; ")})" }
}

fn explain_full(roster: Roster, date: Date) -> Text {
  limit = roster.lab.beds_on(date) else return "The lab is full."
  count = "{beds.taken(roster, date)} of {limit}"
  "The lab is full, with {count} beds taken{given(roster.lab.reasons_on(date))}."
}

fn explain_absence(roster: Roster, code: Code, date: Date) -> Text {
  availability = roster.availability_of(code)
  absences = availability.absences_on(date)
  away = "away{given(absences.map(absence => absence.reason))}"
  if not availability.is_day_off(date) { return "They can't come, since they're {away}." }
  day_off = "They can't come on a {locale.date(date, :weekday)}"
  if absences.is_empty() { "{day_off}." } else { "{day_off}, and they're {away}." }
}

pub fn explain(roster: Roster, refusal: Refusal) -> Text {
  match refusal {
    :not_found => "That's no longer in the register."
    :edited_meanwhile => "Another tab has edited this. Cancel, and open it again to see that edit."
    :code_taken => "Another volunteer has that code."
    :title_taken => "Another study has that title."
    :conditions_fixed => "The conditions can't change once someone has joined."
    :too_few_places(needed) => "One order already has {needed} volunteers."
    :has_nights => "It has nights on record, so it has to stay in the register."
    :already_enrolled => "They're already in this study."
    :study_full => "Every place in this study is taken. Edit the study to add more."
    :order_full => "Their order is fixed, and its places are all taken. Edit the study to add more."
    :order_fixed => "Their order is fixed, since they've slept a night."
    :order_not_emptier => "That order is no longer one of the least filled."
    :not_enrolled => "They aren't in this study now."
    :finished => "They've completed every night of this study."
    :booking_unsettled(date) => "First say what came of the night booked for {short_date(date)}."
    :tonight_has_begun(id) =>
      "Nothing was changed. Record tonight for {id.code} in {title_of(roster, id.study)} first."
    :in_the_past => "That date has passed."
    :too_close(clash) => explain_clash(roster, clash)
    :closed(date) => "The lab is closed{given(roster.lab.reasons_on(date))}."
    :full(date) => explain_full(roster, date)
    :cannot_come(code, date) => explain_absence(roster, code, date)
    :before_last_night => "It has to be after their last night in this study."
    :in_the_future => "That night hasn't come yet."
    :slept_elsewhere(study) =>
      "They already have that night on record for {title_of(roster, study)}."
    :same_date => "That's the date that it has now."
    :not_after(date) =>
      "It has to be after their previous night in this study, on {short_date(date)}."
    :not_before(date) =>
      "It has to be before their next night in this study, on {short_date(date)}."
    :plan_outdated =>
      "The register has changed, so nobody was replaced. Check what this form says now."
    :not_least_filled(order) => "A newcomer has to get one of the least filled orders, and order {order + 1} wouldn't be one. Drop out and enroll separately."
    :reserve_finished => "The reserve has already completed every night of this study."
    :date_not_allowed(date, why) => "The reserve can't take over {short_date(date)}. {explain(roster, why)} Choose another reserve, or first move or cancel that booking."
  }
}

pub fn explain_all(roster: Roster, refusals: [Refusal]) -> Text {
  refusals.map(refusal => explain(roster, refusal)).join(" ")
}

// Says in a few words why a booking is flagged.
pub table flag(why: Refusal) -> Str {
  :too_close(_)      => "Breaks a rest gap"
  :closed(_)         => "Lab is closed"
  :full(_)           => "Too few beds"
  :cannot_come(_, _) => "Can't come"
  else               => "No longer fits"
}

pub fn condition_name(roster: Roster, night: LabNight) -> Text {
  roster.studies[night.id.study].conditions[night.condition]
}

pub fn describe_night(roster: Roster, night: LabNight) -> Text {
  "{night.status.label} for {title_of(roster, night.id.study)}, under {condition_name(roster, night)}."
}

pub fn describe_step(next: NextStep) -> Text {
  "Night {next.step + 1} of {next.night_count}: {next.name}"
}

pub fn describe_standing(roster: Roster, standing: Standing) -> Text {
  match standing {
    :unrecorded(date) => "It was booked for {short_date(date)}. How did it go?"
    :flagged(date, :too_close(clash)) =>
      "Booked for {short_date(date)}, which is now too close. {explain_clash(roster, clash)}"
    :flagged(date, why) =>
      "Booked for {short_date(date)}, which no longer fits. {explain(roster, why)}"
    :unbooked => "Take the earliest date, or pick any green one."
    :booked(date) => "Booked for {short_date(date)}. To rebook, pick any green date."
    :finished => "Every night is complete."
    :dropped_out => "They've dropped out."
  }
}
