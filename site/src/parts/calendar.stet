// Six weeks of a volunteer's calendar. The dates that their next night may have can be booked.
import locale
import time { Date }
import ../commands
import ../register
import ../rules/beds
import ../rules/diary { LabNight }
import ../rules/refusal { Refusal }
import ../rules/rest
import ../rules/roster { EnrollmentId }
import ../wording
import ./conditions { Letter }
import ./weeks { Pager, days_shown }

const days_per_turn = 28

// Returns the start of the week before the one that has `date`, so that the nights which explain a
// rest gap are in sight too.
fn week_before(date: Date) -> Date { weeks.start_of(date).plus_days(-7) else date }

// Returns where the calendar opens. That's around today, unless the date that matters is later.
fn opening_date(id: EnrollmentId) -> Date {
  wanted = register.roster.enrollments.get(id)?.booking
    else rest.earliest(register.roster, id, register.today)
    else register.today
  start = week_before(register.today)
  if time.days_between(start, wanted) < days_shown { start } else { week_before(wanted) }
}

pub view Calendar(id: EnrollmentId) {
  var first = opening_date(id)
  var reason = ""

  live dates = @first.through(weeks.last_shown(@first))
  live nights = diary.nights_of(register.roster, id.code)

  fn pick(date: Date) {
    refusals = refusals_of(id, date)
    @reason = if refusals.is_empty() {
      ""
    } else {
      "{wording.short_date(date)}: {explain(refusals)}"
    }

    if refusals.is_empty() { commands.book(id, date) }
  }

  <div class="calendar">
    <Pager
      first={@first}
      home={week_before(register.today)}
      turn={days_per_turn}
      on.show={(@first, @reason) = (value, "")}
    />
    <div class="days" role="group" aria-label="Dates">
      for at, date in @dates if at < 7 key at {
        <span class="weekday" aria-hidden="true">{locale.date(date, :short_weekday)}</span>
      }
      for date in @dates key date.day_number() {
        <Day
          id={id}
          date={date}
          nights={@nights.filter(night => night.date == date)}
          on.pick={pick(date)}
        />
      }
    </div>
    <Key/>
    <p class="reason" role="status">{@reason}</p>
  </div>
}

// Returns why a date can't be booked. It may be in a rest gap and closed too, and both are worth
// knowing.
fn refusals_of(id: EnrollmentId, date: Date) -> List<Refusal> {
  first = rest.obstacle(register.roster, id, date, register.today) else return []
  if date < register.today { return [first] }
  [first] + beds.hindrances(register.roster, id.code, date).filter(it => it != first)
}

fn explain(refusals: [Refusal]) -> Text { wording.explain_all(register.roster, refusals) }

// These are told apart by a word, and not by color.
table mark_of(refusal: Refusal) -> Str? {
  :closed(_)         => "Closed"
  :full(_)           => "Full"
  :cannot_come(_, _) => "Can't come"
  else               => none
}

view Day(id: EnrollmentId, date: Date, nights: List<LabNight>, on.pick) {
  live refusals = refusals_of(id, date)
  live is_booked = nights.any(night => night.id == id and night.status == :booked)
  live is_free = @refusals.is_empty() and not @is_booked
  live free_beds = if @is_free { beds.free_for(register.roster, id.code, date) } else { none }
  live hindrances = @refusals.filter(refusal => mark_of(refusal) is not none)
  live description = if nights.is_empty() {
    explain(@refusals)
  } else {
    describe(nights, @hindrances)
  }

  <button
    class="day plain"
    class.free={@is_free}
    class.resting={@refusals.first() is some(:too_close(_)) and nights.is_empty()}
    class.booked={@is_booked}
    class.past={date < register.today}
    aria-current={if date == register.today { "date" }}
    aria-label={
      if @free_beds is some(count) {
        "Book {wording.short_date(date)}, which has {count.with_noun("free bed", "free beds")}"
      } else if @is_free {
        "Book {wording.short_date(date)}"
      } else {
        "{wording.short_date(date)}: {@description}"
      }
    }
    data-date="{date}"
    data-tip={if not @is_free { @description }}
    disabled={date < register.today and nights.is_empty()}
    on.click={if not @is_booked { on.pick() }}
  >
    <span class="number">
      if date.day == 1 { {locale.date(date, :month_and_day)} } else { "{date.day}" }
    </span>
    if @free_beds is some(count) { <span class="mark">"{count} free"</span> }
    if @hindrances.first() is some(first) and mark_of(first) is some(word) {
      <span class="mark">{word}</span>
    }
    for night in nights key night.id {
      <span class="night" class.spoiled={night.status == :spoiled}>
        <Letter condition={night.condition}/>
        <span class="title">{wording.title_of(register.roster, night.id.study)}</span>
      </span>
    }
  </button>
}

fn describe(nights: [LabNight], hindrances: [Refusal]) -> Text {
  words = nights.map(night => wording.describe_night(register.roster, night)).join(" ")
  if hindrances.is_empty() { words } else { "{words} {explain(hindrances)}" }
}

view Key() {
  <ul class="legend key" aria-label="Key">
    <li><span class="swatch free"></span>"Allowed"</li>
    <li><span class="swatch resting"></span>"Rest gap"</li>
    <li><span class="swatch booked"></span>"Booked"</li>
  </ul>
}
