// When a volunteer can come: the weekdays that they can't, and the ranges when they're away.
import icons { Icon }
import locale
import time { Date }
import unicode
import widgets/dialog
import ../commands
import ../register
import ../rules/availability { Absence, DaysOff }
import ../rules/span { Span }
import ../rules/volunteer { Code }
import ../wording
import ./ranges { RangeList, RangeRow, SpanFields }

pub view AvailabilityPanel(code: Code) {
  var is_editing = false
  var is_adding = false

  live availability = register.roster.availability_of(code)
  live sorted = @availability.absences.sorted_by(it => ranges.sort_key(it.span, register.today))

  <section class="panel availability">
    <h2>"When they can come"</h2>
    <p>{describe(@availability.days_off)}</p>
    if not @sorted.is_empty() {
      <RangeList>
        // Two ranges may be alike.
        for at, absence in @sorted key (at, absence) {
          <RangeRow
            span={absence.span}
            detail={if absence.reason.is_empty() { "Away" } else { "Away · {absence.reason}" }}
            on.remove={await remove(code, absence)}
          />
        }
      </RangeList>
    }
    <div class="row">
      <button class="small" on.click={@is_editing = true}>"Edit weekdays"</button>
      <button class="small" on.click={@is_adding = true}>
        <Icon name={icons.plus}/>"Add time away"
      </button>
    </div>
  </section>
  if @is_editing {
    <DaysOffForm code={code} on.close={@is_editing = false}/>
  }
  if @is_adding { <AbsenceForm code={code} on.close={@is_adding = false}/> }
}

fn describe(days_off: DaysOff) -> Text {
  var names = List<Text>()
  for at, is_off in days_off {
    if is_off { names.push(locale.weekday_name(at + 1, short: true)) }
  }

  if names.is_empty() { "Any day of the week." } else { "Can't come on {names.join(", ")}." }
}

fn remove(code: Code, absence: Absence) {
  done = "{code}'s time away for {wording.dates(absence.span)} was removed."
  _ = await commands.replan(done, it => it.remove_absence(code, absence)) catch refusal {
    commands.complain(refusal)
  }
}

view DaysOffForm(code: Code, on.close) {
  // The days as they were when the form opened. Save is refused if another tab has edited them
  // since.
  var seen = register.roster.availability_of(code).days_off
  var days_off = @seen
  var problem: Text? = none

  fn save() {
    (who, before, after) = (copy code, copy @seen, copy @days_off)
    done = "{code}'s weekdays were changed."
    is_saved = await commands.replan(
      done,
      it => it.set_days_off(who, before, after),
    ) catch refusal {
      @problem = wording.explain(register.roster, refusal)
      return
    }

    if is_saved { await on.close() }
  }

  <dialog.AlertDialog aria-label="Weekdays" on.close={on.close()}>
    <form on.submit={await save()}>
      <h2>"Weekdays that {code} can't come"</h2>
      <p class="muted">"A night goes by its evening's date. This covers all their studies."</p>
      <fieldset aria-label="Can't come on">
        for at in 0..7 {
          <label>
            <input type="checkbox" checked={edit @days_off[at]}/>{locale.weekday_name(at + 1)}
          </label>
        }
      </fieldset>
      if @problem is some(message) { <p class="alert danger" role="alert">{message}</p> }
      <footer>
        <button type="button" on.click={on.close()}>"Cancel"</button>
        <button class="primary">"Save"</button>
      </footer>
    </form>
  </dialog.AlertDialog>
}

view AbsenceForm(code: Code, on.close) {
  var first: Date? = none
  var last: Date? = none
  var reason = ""
  var problem: Text? = none

  fn save() {
    is_saved = await store(code, @first else return, @last else return) catch refusal {
      @problem = wording.explain(register.roster, refusal)
      return
    }

    if is_saved { await on.close() }
  }

  fn store(who: Code, from: Date, to: Date) -> Bool {
    absence = Absence { span: Span(from, to), reason: unicode.trim(@reason) }
    done = "{who} is away for {wording.dates(absence.span)}."
    await commands.replan(done, it => it.add_absence(who, absence))
  }

  <dialog.AlertDialog aria-label="Time away" on.close={on.close()}>
    <form on.submit={await save()} on.input={@problem = none}>
      <h2>"When is {code} away?"</h2>
      <SpanFields first={edit @first} last={edit @last}/>
      <label>
        "Reason"
        <input aria-label="Reason" autocomplete="off" placeholder="Optional" value={edit @reason}/>
        <small>"Leave out anything that would identify them."</small>
      </label>
      if @problem is some(message) { <p class="alert danger" role="alert">{message}</p> }
      <footer>
        <button type="button" on.click={on.close()}>"Cancel"</button>
        <button class="primary">"Add"</button>
      </footer>
    </form>
  </dialog.AlertDialog>
}
