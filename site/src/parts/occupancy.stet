// Who's in the lab on a night, and how many of its beds they take.
import time { Date }
import ../addresses
import ../register
import ../rules/beds
import ../rules/diary { LabNight }
import ../wording
import ./conditions { Letter }

pub view Guests(nights: List<LabNight>) {
  <span class="guests">
    for night in nights key night.id {
      <a
        href={addresses.calendar_of(night.id)}
        data-tip={wording.describe_night(register.roster, night)}
      >
        <Letter condition={night.condition}/>" {night.id.code}"
      </a>
    }
    if nights.is_empty() { <span class="muted">"Nobody"</span> }
  </span>
}

// Draws nothing for a night that has no limit. `unit` goes after the count.
pub view BedCount(date: Date, unit: Str = "") {
  limit = register.roster.lab.beds_on(date) else return
  taken = beds.taken(register.roster, date)

  <span class="bed-count">
    if limit > 0 or taken > 0 {
      <b class.full={taken == limit} class.over={taken > limit}>"{taken} of {limit}{unit}"</b>
    }
    if limit == 0 { <b>"Closed"</b> }
    for at, reason in register.roster.lab.reasons_on(date) key at { <small>{reason}</small> }
  </span>
}
