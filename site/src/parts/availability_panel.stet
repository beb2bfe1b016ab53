// When a volunteer can come: the weekdays that they can't, and the ranges when they're away.
import icons { Icon }
import locale
import time { Date }
import unicode
import ../commands
import ../register
import ../rules/availability { Absence, DaysOff }
import ../rules/roster { Refusal }
import ../rules/span { Span }
import ../rules/volunteer { Code }
import ../wording
import ./form { Form, Mistake }
import ./ranges { RangeList, RangeRow, SpanFields }

pub view AvailabilityPanel(code: Code) {
  var is_editing = false
  var is_adding = false

  live availability = register.roster.availability_of(code)
  live sorted = @availability.absences.sorted_by(it => ranges.sort_key(it.span, register.today))

  <section class="panel availability">
    <h2>"When they can come"</h2>
    <p>{describe(@availability.days_off)}</p>
    if not @sorted.is_empty() {
      <RangeList>
        // Two ranges may be alike.
        for at, absence in @sorted key (at, absence) {
          <RangeRow
            span={absence.span}
            detail={if absence.reason.is_empty() { "Away" } else { "Away · {absence.reason}" }}
            on.remove={await remove(code, absence)}
          />
        }
      </RangeList>
    }
    <div class="row">
      <button class="small" on.click={@is_editing = true}>"Edit weekdays"</button>
      <button class="small" on.click={@is_adding = true}>
        <Icon name={icons.plus}/>"Add time away"
      </button>
    </div>
  </section>
  if @is_editing {
    <DaysOffForm code={code} on.close={@is_editing = false}/>
  }
  if @is_adding { <AbsenceForm code={code} on.close={@is_adding = false}/> }
}

fn describe(days_off: DaysOff) -> Text {
  var names = List<Text>()
  for at, is_off in days_off {
    if is_off { names.push(locale.weekday_name(at + 1, short: true)) }
  }

  if names.is_empty() { "Any day of the week." } else { "Can't come on {names.join(", ")}." }
}

fn remove(code: Code, absence: Absence) {
  done = "{code}'s time away for {wording.dates(absence.span)} was removed."
  await commands.replan(done, it => it.remove_absence(code, absence)) catch failure {
    if failure is Refusal(refusal) { commands.complain(refusal) }
  }
}

view DaysOffForm(code: Code, on.close) {
  // The days as they were when the form opened. Save is refused if another tab has edited them
  // since.
  var seen = register.roster.availability_of(code).days_off
  var days_off = @seen

  fn save() {
    (who, before, after) = (copy code, copy @seen, copy @days_off)
    await commands.replan(
      "{code}'s weekdays were changed.",
      it => it.set_days_off(who, before, after),
    )
  }

  <Form
    name="Weekdays"
    heading="Weekdays that {code} can't come"
    button="Save"
    save={() => await save()}
    on.close={on.close()}
  >
    <p class="muted">"A night goes by its evening's date. This covers all their studies."</p>
    <fieldset aria-label="Can't come on">
      for at in 0..7 {
        <label>
          <input type="checkbox" checked={edit @days_off[at]}/>{locale.weekday_name(at + 1)}
        </label>
      }
    </fieldset>
  </Form>
}

view AbsenceForm(code: Code, on.close) {
  var first: Date? = none
  var last: Date? = none
  var reason = ""

  fn save() {
    span = Span(@first else fail Mistake.blank, @last else fail Mistake.blank)
    (who, absence) = (copy code, Absence { span, reason: unicode.trim(@reason) })
    done = "{who} is away for {wording.dates(absence.span)}."
    await commands.replan(done, it => it.add_absence(who, absence))
  }

  <Form
    name="Time away"
    heading="When is {code} away?"
    button="Add"
    clears_problem_on_typing={true}
    save={() => await save()}
    on.close={on.close()}
  >
    <SpanFields first={edit @first} last={edit @last}/>
    <label>
      "Reason"
      <input aria-label="Reason" autocomplete="off" placeholder="Optional" value={edit @reason}/>
      <small>"Leave out anything that would identify them."</small>
    </label>
  </Form>
}
