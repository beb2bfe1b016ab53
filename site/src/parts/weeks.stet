// What the calendars share: each shows six weeks, and is paged through.
import icons { Icon }
import locale
import time { Date }

pub const days_shown = 42

// Returns the first day of the week that has `date`.
pub fn start_of(date: Date) -> Date {
  date.plus_days(-(date.weekday() - locale.first_weekday()).floor_mod(7)) else date
}

pub fn last_shown(first: Date) -> Date { first.plus_days(days_shown - 1) else first }

// `home` is where Today leads, and `turn` is how many days a page turns by.
pub view Pager(first: Date, home: Date, turn: Int, on.show: Date) {
  <div class="row">
    <b class="span">"{locale.date(first, :month_and_day)} – {locale.date(last_shown(first))}"</b>
    <button class="ghost small end" on.click={on.show(home)}>"Today"</button>
    <button
      class="ghost icon small"
      aria-label="Earlier weeks"
      on.click={on.show(first.plus_days(-turn) else first)}
    >
      <Icon name={icons.chevron_left}/>
    </button>
    <button
      class="ghost icon small"
      aria-label="Later weeks"
      on.click={on.show(first.plus_days(turn) else first)}
    >
      <Icon name={icons.chevron_right}/>
    </button>
  </div>
}
