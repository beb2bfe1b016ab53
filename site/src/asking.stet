// Saves a change, once the coordinator has answered whatever questions it raises.
import time { Date }
import widgets/dialog
import ./register
import ./rules/question { Answers, Question }
import ./rules/refusal { Refusal }
import ./rules/roster { Roster }
import ./wording

// The coordinator was asked about a change, and chose not to make it.
pub data WentBack {}

// The change is tried afresh after each answer, since another tab may have saved meanwhile, or the
// date may have turned. So it may raise another question. `given` has any answers that are known
// beforehand, and `news` is what Undo will call the change.
pub fn save<R: Owned>(
  news: Str,
  make_change: pure fn(edit Roster, Date, Answers) -> R fails Refusal | Question,
  given: Answers = Answers {},
) -> R fails Refusal | WentBack {
  var answers = given
  loop {
    return register.change(news, answers, make_change) catch Question(question) {
      await ask(question)
      answers.go_ahead(question)
      continue
    }
  }
}

// Fails unless the answer is to go ahead. Escape never means that.
fn ask(question: Question) fails Refusal | WentBack {
  match question {
    :may_have_begun(id) => {
      is_still_to_come = await dialog.confirm(
        "Has tonight begun for {id.code} in {wording.title_of(register.roster, id.study)}?",
        detail: "This would discard tonight's booking, or give it another condition. A night that has begun has to be recorded first, even if they left early.",
        accept: "It hasn't begun",
        decline: "It has begun",
        is_destructive: true,
      )

      if not is_still_to_come { fail Refusal.tonight_has_begun(id) }
    }
    :would_flag(ids) => {
      is_accepted = await dialog.confirm(
        "This will flag {ids.size.with_noun("booking", "bookings")}.",
        detail: "Nothing is canceled or moved. Tonight lists each booking that no longer fits, with the soonest date that would.",
        accept: "Make the change",
        decline: "Go back",
      )

      if not is_accepted { fail WentBack {} }
    }
    :breaks_gaps(id, date, gaps) => {
      is_accepted = await dialog.confirm(
        "Record {wording.night_of(id, date)} in {wording.title_of(register.roster, id.study)}?",
        detail: wording.warn_of_gaps(register.roster, gaps),
        accept: "Record night",
        decline: "Go back",
        is_destructive: true,
      )

      if not is_accepted { fail WentBack {} }
    }
  }
}
