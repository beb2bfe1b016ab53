// The lab's beds on each weekday, and the ranges that have their own.
import icons { Icon }
import locale
import time { Date }
import ../commands
import ../register
import ../rules/lab { BedRange, Beds, WeekBeds }
import ../rules/span { Span }
import ./form { Form, Mistake }
import ./ranges { RangeForm, RangeList }

const beds_rule = "Beds have to be a whole number from 0 to {lab.max_beds}."

// A field that's tied to a number would only say of 1.5 that it isn't valid, so these hold text.
fn read_beds(typed: Str) -> Beds? { Beds.of(try typed.trim().to_int()) }

pub view WeekdayBeds() {
  var is_editing = false

  <section class="panel">
    <div class="row">
      <h2>"Beds each week"</h2>
      <button class="small end" on.click={@is_editing = true}>"Edit beds"</button>
    </div>
    <dl class="week-beds">
      for at, limit in register.roster.lab.weekdays key at {
        <div>
          <dt>{locale.weekday_name(at + 1, short: true)}</dt>
          <dd>
            match limit {
              none => <small>"No limit"</small>
              some(0) => <small>"Closed"</small>
              some(count) => "{count}"
            }
          </dd>
        </div>
      }
    </dl>
  </section>
  if @is_editing { <WeekdayForm on.close={@is_editing = false}/> }
}

view WeekdayForm(on.close) {
  // The beds as they were when the form opened. Save is refused if another tab has edited them
  // since.
  var seen = register.roster.lab.weekdays
  var typed: List<Text> = @seen.map(limit => if limit is some(count) { "{count}" } else { "" })

  fn save() {
    var weekdays: WeekBeds = [none; 7]
    for at, text in @typed {
      weekdays[at] = read_beds(text)
      if weekdays[at] is none and not text.is_blank() {
        fail Mistake.wrong("{locale.weekday_name(at + 1)}: {beds_rule}")
      }
    }

    await commands.set_weekday_beds(@seen, weekdays)
  }

  <Form
    name="Beds each week"
    button="Save"
    clears_problem_on_typing={true}
    save={save}
    on.close={on.close()}
  >
    <p class="muted">
      "Give 0 to {lab.max_beds}, or leave a day blank for no limit. A night with 0 is closed."
    </p>
    <div class="days">
      for at in 0..7 {
        <label>
          {locale.weekday_name(at + 1)}
          <input inputmode="numeric" placeholder="No limit" value={edit @typed[at]}/>
        </label>
      }
    </div>
  </Form>
}

pub view BedRanges() {
  var is_adding = false

  <section class="panel">
    <div class="row">
      <h2>"Dates with their own beds"</h2>
      <button class="small end" on.click={@is_adding = true}>
        <Icon name={icons.plus}/>"Add dates"
      </button>
    </div>
    if register.roster.lab.ranges.is_empty() {
      <p class="muted">"There are none. Add some to close for a holiday, or to open a weekend."</p>
    } else {
      <RangeList
        ranges={register.roster.lab.ranges}
        span_of={range => range.span}
        describe={describe}
        on.remove={await commands.remove_bed_range(value)}
      />
    }
  </section>
  if @is_adding { <BedRangeForm on.close={@is_adding = false}/> }
}

fn describe(range: BedRange) -> Text {
  count = if range.beds == 0 { "Closed" } else { range.beds.with_noun("bed", "beds") }
  if range.reason.is_empty() { count } else { "{count} · {range.reason}" }
}

view BedRangeForm(on.close) {
  var beds = "0"

  fn save(first: Date, last: Date, reason: Text) {
    count = read_beds(@beds) else fail Mistake.wrong(beds_rule)
    await commands.add_bed_range(BedRange { span: Span(first, last), beds: count, reason })
  }

  <RangeForm name="Dates with their own beds" save={save} on.close={on.close()}>
    <label>
      "Beds"
      <input aria-label="Beds" required inputmode="numeric" value={edit @beds}/>
      <small>"0 closes the lab. Where dates overlap, the fewest beds apply."</small>
    </label>
  </RangeForm>
}
