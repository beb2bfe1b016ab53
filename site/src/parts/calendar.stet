// Six weeks of a volunteer's calendar. The dates that their next night may have can be booked.
import icons { Icon }
import locale
import time { Date }
import ../commands
import ../register
import ../rules/diary { LabNight }
import ../rules/rest
import ../rules/roster { EnrollmentId, Refusal }
import ../wording
import ./conditions { Letter }

const days_shown = 42
const days_per_turn = 28

// Returns the start of the week before the one that has `date`, so that the nights which explain a
// rest gap are in sight too.
fn week_before(date: Date) -> Date {
  into_week = (date.weekday() - locale.first_weekday()).floor_mod(7)
  date.plus_days(-7 - into_week) else date
}

// Returns where the calendar opens. That's around today, unless the date that matters is later.
fn opening_date(id: EnrollmentId) -> Date {
  wanted = register.roster.enrollments.get(id)?.booking
    else rest.earliest(register.roster, id, register.today)
    else register.today
  start = week_before(register.today)
  if time.days_between(start, wanted) < days_shown { start } else { week_before(wanted) }
}

pub view Calendar(id: EnrollmentId) {
  var first = opening_date(id)
  var reason = ""

  live last = @first.plus_days(days_shown - 1) else @first
  live dates = @first.through(@last)
  live nights = diary.nights_of(register.roster, id.code)

  fn show_from(date: Date?) { (@first, @reason) = (date else @first, "") }

  fn pick(date: Date) {
    @reason = ""
    match rest.obstacle(register.roster, id, date, register.today) {
      some(refusal) =>
        @reason = "{wording.short_date(date)}: {wording.explain(register.roster, refusal)}"
      none => commands.book(id, date)
    }
  }

  <div class="calendar">
    <div class="row">
      <b class="span">"{locale.date(@first, :month_and_day)} – {locale.date(@last)}"</b>
      <button class="ghost small end" on.click={show_from(week_before(register.today))}>
        "Today"
      </button>
      <button
        class="ghost icon small"
        aria-label="Earlier weeks"
        on.click={show_from(@first.plus_days(-days_per_turn))}
      >
        <Icon name={icons.chevron_left}/>
      </button>
      <button
        class="ghost icon small"
        aria-label="Later weeks"
        on.click={show_from(@first.plus_days(days_per_turn))}
      >
        <Icon name={icons.chevron_right}/>
      </button>
    </div>
    <div class="days" role="group" aria-label="Dates">
      for at, date in @dates if at < 7 key at {
        <span class="weekday" aria-hidden="true">{locale.date(date, :short_weekday)}</span>
      }
      for date in @dates key date.day_number() {
        <Day
          id={id}
          date={date}
          nights={@nights.filter(night => night.date == date)}
          on.pick={pick(date)}
        />
      }
    </div>
    <Key/>
    <p class="reason" role="status">{@reason}</p>
  </div>
}

view Day(id: EnrollmentId, date: Date, nights: List<LabNight>, on.pick) {
  live obstacle = rest.obstacle(register.roster, id, date, register.today)
  live is_booked = nights.any(night => night.id == id and night.status == :booked)
  live is_free = @obstacle is none and not @is_booked
  live description = describe(nights, @obstacle)

  <button
    class="day plain"
    class.free={@is_free}
    class.resting={@obstacle is some(:too_close(_)) and nights.is_empty()}
    class.booked={@is_booked}
    class.past={date < register.today}
    aria-current={if date == register.today { "date" }}
    aria-label={
      if @is_free {
        "Book {wording.short_date(date)}"
      } else {
        "{wording.short_date(date)}: {@description}"
      }
    }
    data-date="{date}"
    data-tip={if not @is_free { @description }}
    disabled={date < register.today and nights.is_empty()}
    on.click={if not @is_booked { on.pick() }}
  >
    <span class="number">
      if date.day == 1 { {locale.date(date, :month_and_day)} } else { "{date.day}" }
    </span>
    for night in nights key night.id {
      <span class="night" class.spoiled={night.status == :spoiled}>
        <Letter condition={night.condition}/>
        <span class="title">{wording.title_of(register.roster, night.id.study)}</span>
      </span>
    }
  </button>
}

fn describe(nights: [LabNight], obstacle: Refusal?) -> Text {
  if nights.is_empty() {
    return wording.explain(register.roster, obstacle else return "")
  }

  nights.map(night => wording.describe_night(register.roster, night)).join(" ")
}

view Key() {
  <ul class="legend key" aria-label="Key">
    <li><span class="swatch free"></span>"Allowed"</li>
    <li><span class="swatch resting"></span>"Rest gap"</li>
    <li><span class="swatch booked"></span>"Booked"</li>
  </ul>
}
