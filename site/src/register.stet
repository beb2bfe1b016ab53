// The page's state: the roster, which is saved in the browser, its history and today's date.
import json { Json }
import locale
import storage
import time { Date }
import extra/undo
import ./rules/example
import ./rules/lab { Lab }
import ./rules/question { Answers, Question }
import ./rules/refusal { Refusal }
import ./rules/roster { Roster }
import ./rules/tonight
import ./rules/volunteer

pub data Saved { roster: Roster, is_example: Bool = false }
pub Saved is Json

// `news` tells of the change that led to this version.
data Version { saved: Saved, news: Text }

const storage_key = "register"
const undo_steps = 50

var history = undo.History<Version>.new(max_steps: undo_steps)
var latest_news = ""

// How many changes this tab has made, apart from Undo and Redo.
pub var change_count = 0

// The area `:unsent` outlasts a crash of the browser. Once another tab has saved, an Undo here
// would erase its work, so the history goes.
live store = storage.slot(
  storage_key,
  Saved { roster: Roster() },
  area: :unsent,
  on.outside_change: @history.clear(),
)

// The next save moves text that the slot couldn't read to this key.
live set_aside = storage.slot("{storage_key}.unread", Text(""), from_text: as_is, area: :unsent)

fn as_is(text: Str) -> Text? { text }

pub live saved = @store.value
pub live roster = @saved.roster
pub live is_example = @saved.is_example
pub live is_unreadable = @store.is_unreadable
pub live has_unreadable_text = @is_unreadable or @set_aside.found is not none

pub live is_empty = @roster.studies.is_empty()
  and @roster.volunteers.is_empty()
  and @roster.lab == Lab {}

pub live can_undo = @history.can_undo()
pub live can_redo = @history.can_redo()
pub live next_code = volunteer.next_code(@roster.volunteers.keys())

pub var today = local_date()

fn local_date() -> Date {
  now = Clock.now()
  locale.local_date(now) else time.date(now)
}

// The screen's date lags after midnight or a computer's sleep, so whatever saves begins here. The
// history goes with its date, since a booking that it would take back may have been slept by now.
fn read_clock() {
  date = local_date()
  if date == @today { return }
  @today = date
  @history.clear()
}

// A sleep lab is open at midnight, so the date has to turn while the page is showing.
task follow_the_date {
  loop {
    await sleep(30s)
    read_clock()
  }
}

// Makes a change to the newest saved roster, and saves it. `news` is what Undo will call it. The
// change is given the clock's date. It may upset tonight's booking only as `answers` allow.
pub fn change<R: Owned>(
  news: Str,
  answers: Answers,
  make_change: pure fn(edit Roster, Date, Answers) -> R fails Refusal | Question,
) -> R fails Refusal | Question {
  read_clock()
  date = copy @today
  (before, made) = @store.change(newest => {
    before = copy newest
    (before, tonight.apply(edit newest.roster, date, answers, make_change))
  })

  remember(before, news)
  made
}

pub fn replace_all(news: Str, replacement: Saved) {
  read_clock()
  before = copy @saved
  @store.set(replacement)
  remember(before, news)
}

fn remember(before: Saved, news: Str) {
  @history.record(Version { saved: before, news: @latest_news })
  @latest_news = news
  @change_count += 1
}

// Returns the news of the change that was taken back, if there was one.
pub fn step_back() -> Text? {
  read_clock()
  undone = copy @latest_news
  var version = Version { saved: @saved, news: undone }
  if not @history.undo(edit version) { return none }
  go_to(version)
  undone
}

pub fn step_forward() -> Text? {
  read_clock()
  var version = Version { saved: @saved, news: @latest_news }
  if not @history.redo(edit version) { return none }
  go_to(version)
  version.news
}

fn go_to(version: Version) {
  @store.set(version.saved)
  @latest_news = version.news
}

pub fn load_example() {
  replace_all("The example was loaded.", Saved { roster: example.center(@today), is_example: true })
}

pub fn erase() {
  replace_all("The register was cleared.", Saved { roster: Roster() })
}

// Returns the latest register that couldn't be read, even if another has been saved since.
pub fn unreadable_text() -> Text {
  if @is_unreadable { Storage.get(:unsent, storage_key) else "" } else { @set_aside.value }
}
