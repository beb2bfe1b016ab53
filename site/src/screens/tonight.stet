// The first screen: who's in the lab tonight, what needs doing and what's coming up.
import icons { Icon }
import locale
import time { Date }
import ../addresses
import ../parts/conditions { Letter }
import ../parts/layout { Layout }
import ../parts/occupancy { BedCount, Guests }
import ../parts/to_do { ToDo }
import ../parts/welcome { Welcome }
import ../register
import ../rules/beds
import ../rules/diary { LabNight }
import ../wording

const days_ahead = 7

pub view Home() at "/" in Layout {
  live nights = diary.all_nights(register.roster)

  <title>"Sleep Roster"</title>
  if register.is_empty {
    <Welcome/>
  } else {
    <Tonight nights={@nights.filter(night => night.date == register.today)}/>
    <div class="with-aside">
      <div class="panels"><ToDo/></div>
      <WeekAhead nights={@nights.filter(night => night.date > register.today)}/>
    </div>
  }
}

view Tonight(nights: List<LabNight>) {
  live sleepers = beds.taken(register.roster, register.today)

  <div class="tonight dark starry">
    <hgroup>
      <h1>"Tonight"</h1>
      <p>{locale.date(register.today, :full)}</p>
      <p class="head-count">
        if nights.is_empty() {
          "The lab is empty"
        } else {
          "{@sleepers.with_noun("sleeper", "sleepers")} in the lab"
        }
      </p>
      <BedCount date={register.today} unit=" beds taken"/>
    </hgroup>
    <div class="beds">
      for night in nights key night.id { <Bed night={night}/> }
    </div>
  </div>
}

view Bed(night: LabNight) {
  live standing = diary.standing(register.roster, night.id, register.today)

  <a class="bed" href={addresses.calendar_of(night.id)}>
    <span class="sleeper"><b>{night.id.code}</b><Icon name={icons.bed}/></span>
    <span class="under">
      <Letter condition={night.condition}/>" {wording.condition_name(register.roster, night)}"
    </span>
    <small>"{wording.title_of(register.roster, night.id.study)}, night {night.step + 1}"</small>
    if night.status != :booked {
      <span class="badge">{night.status.label}</span>
    } else if @standing is :flagged(_, why) {
      <span class="badge danger">{wording.flag(why)}</span>
    }
  </a>
}

view WeekAhead(nights: List<LabNight>) {
  live later = nights.count(night => time.days_between(register.today, night.date) > days_ahead)

  <section class="panel">
    <h2>"The week ahead"</h2>
    <ul class="week">
      for ahead in 1..=days_ahead {
        date = register.today.plus_days(ahead) else continue
        <WeekDay date={date} nights={nights.filter(night => night.date == date)}/>
      }
    </ul>
    if @later > 0 {
      <p class="muted later">
        "{@later.with_noun("more night is", "more nights are")} booked after that."
      </p>
    }
  </section>
}

view WeekDay(date: Date, nights: List<LabNight>) {
  <li>
    <span class="muted">{wording.short_date(date)}</span>
    <Guests nights={nights}/>
    <BedCount date={date}/>
  </li>
}
