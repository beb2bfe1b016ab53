// When a volunteer can come: the weekdays that they can't, and the ranges when they're away.
import icons { Icon }
import locale
import time { Date }
import ../commands
import ../register
import ../rules/availability { Absence, DaysOff }
import ../rules/span { Span }
import ../rules/volunteer { Code }
import ./form { Form }
import ./ranges { RangeForm, RangeList }

pub view AvailabilityPanel(code: Code) {
  var is_editing = false
  var is_adding = false

  live availability = register.roster.availability_of(code)

  <section class="panel availability">
    <h2>"When they can come"</h2>
    <p>{describe_days_off(@availability.days_off)}</p>
    if not @availability.absences.is_empty() {
      <RangeList
        ranges={@availability.absences}
        span_of={absence => absence.span}
        describe={describe_absence}
        on.remove={await commands.remove_absence(code, value)}
      />
    }
    <div class="row">
      <button class="small" on.click={@is_editing = true}>"Edit weekdays"</button>
      <button class="small" on.click={@is_adding = true}>
        <Icon name={icons.plus}/>"Add time away"
      </button>
    </div>
  </section>
  if @is_editing {
    <DaysOffForm code={code} on.close={@is_editing = false}/>
  }
  if @is_adding { <AbsenceForm code={code} on.close={@is_adding = false}/> }
}

fn describe_days_off(days_off: DaysOff) -> Text {
  var names = List<Text>()
  for at, is_off in days_off {
    if is_off { names.push(locale.weekday_name(at + 1, short: true)) }
  }

  if names.is_empty() { "Any day of the week." } else { "Can't come on {names.join(", ")}." }
}

fn describe_absence(absence: Absence) -> Text {
  if absence.reason.is_empty() { "Away" } else { "Away · {absence.reason}" }
}

view DaysOffForm(code: Code, on.close) {
  // The days as they were when the form opened. Save is refused if another tab has edited them
  // since.
  var seen = register.roster.availability_of(code).days_off
  var days_off = @seen

  fn save() { await commands.set_days_off(code, @seen, @days_off) }

  <Form
    name="Weekdays"
    heading="Weekdays that {code} can't come"
    button="Save"
    save={save}
    on.close={on.close()}
  >
    <p class="muted">"A night goes by its evening's date. This covers all their studies."</p>
    <fieldset aria-label="Can't come on">
      for at in 0..7 {
        <label>
          <input type="checkbox" checked={edit @days_off[at]}/>{locale.weekday_name(at + 1)}
        </label>
      }
    </fieldset>
  </Form>
}

view AbsenceForm(code: Code, on.close) {
  fn save(first: Date, last: Date, reason: Text) {
    await commands.add_absence(code, Absence { span: Span(first, last), reason })
  }

  <RangeForm
    name="Time away"
    heading="When is {code} away?"
    reason_hint="Leave out anything that would identify them."
    save={save}
    on.close={on.close()}
  />
}
