// The lab: its beds, and who's in them night by night.
import locale
import time { Date }
import ../parts/lab_settings { BedRanges, WeekdayBeds }
import ../parts/layout { Layout }
import ../parts/occupancy { BedCount, Guests }
import ../parts/weeks { Pager, days_shown }
import ../register
import ../rules/beds
import ../rules/diary { LabNight }

pub view LabScreen() at "/lab" in Layout {
  <title>"Lab · Sleep Roster"</title>
  <header>
    <hgroup>
      <h1>"Lab"</h1><p>"Its beds, and who's in them. A night goes by its evening's date."</p>
    </hgroup>
  </header>
  <div class="panels">
    <div class="settings"><WeekdayBeds/><BedRanges/></div>
    <LabCalendar/>
  </div>
}

view LabCalendar() {
  var first = weeks.start_of(register.today)

  live dates = @first.through(weeks.last_shown(@first))
  live nights = diary.all_nights(register.roster)

  <section class="panel">
    <h2>"Beds taken"</h2>
    <Pager
      first={@first}
      home={weeks.start_of(register.today)}
      turn={days_shown}
      on.show={@first = value}
    />
    <div class="lab-weeks wide-only" aria-hidden="true">
      for at, date in @dates if at < 7 key at {
        <span class="weekday">{locale.date(date, :short_weekday)}</span>
      }
    </div>
    <ol class="lab-weeks" aria-label="Nights">
      for date in @dates key date.day_number() {
        <LabDay date={date} nights={@nights.filter(night => night.date == date)}/>
      }
    </ol>
  </section>
}

view LabDay(date: Date, nights: List<LabNight>) {
  live limit = register.roster.lab.beds_on(date)

  <li
    class.closed={@limit == 0}
    class.past={date < register.today}
    aria-current={if date == register.today { "date" }}
    data-date="{date}"
  >
    <span class="date">
      <span class="narrow-only">"{locale.date(date, :short_weekday)}, "</span>
      {locale.date(date, :month_and_day)}
    </span>
    if @limit is not none {
      <BedCount date={date}/>
    } else if nights.is_empty() {
      <span class="no-limit">"No limit"</span>
    } else {
      <span class="no-limit">"{beds.taken(register.roster, date)} in, no limit"</span>
    }
    if not nights.is_empty() { <Guests nights={nights}/> }
  </li>
}
