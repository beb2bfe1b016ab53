// The page's state: the roster, which is saved in the browser, and today's date.
import json { Json }
import locale
import storage
import time { Date }
import ./rules/example
import ./rules/roster { Refusal, Roster }
import ./rules/volunteer

pub data Saved { roster: Roster, is_example: Bool = false }
pub Saved is Json

// The area `:unsent` outlasts a crash of the browser.
live store = storage.slot("register", Saved { roster: Roster() }, area: :unsent)

pub live roster = @store.value.roster

pub live is_example = @store.value.is_example
pub live is_empty = @roster.studies.is_empty() and @roster.volunteers.is_empty()
pub live next_code = volunteer.next_code(@roster.volunteers.keys())

pub var today = local_date()

fn local_date() -> Date {
  now = Clock.now()
  locale.local_date(now) else time.date(now)
}

// A sleep lab is open at midnight, so the date has to turn while the page is showing.
task follow_the_date {
  loop {
    await sleep(30s)
    @today = local_date()
  }
}

// Makes a change to the newest saved roster, and saves it.
pub fn change<R: Owned>(make_change: pure fn(edit Roster) -> R fails Refusal) -> R fails Refusal {
  @store.change(saved => make_change(edit saved.roster))
}

pub fn load_example() {
  @store.set(Saved { roster: example.center(@today), is_example: true })
}

pub fn erase() { @store.set(Saved { roster: Roster() }) }
