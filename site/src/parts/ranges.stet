// The list and the form for ranges of nights, which the lab and each volunteer both have.
import icons { Icon }
import time { Date }
import unicode
import ../asking { WentBack }
import ../register
import ../rules/refusal { Refusal }
import ../rules/span { BadRange, Span }
import ../wording
import ./form { Form, Mistake }

// Lists ranges by date, with those that are over at the end.
pub view RangeList<T: Copy + Owned + Key>(
  ranges: [T],
  span_of: fn(T) -> Span,
  describe: fn(T) -> Text,
  on.remove: T,
) {
  live sorted = ranges.sorted_by(it => (span_of(it).last < register.today, span_of(it).first))

  <ul class="ranges">
    // Two ranges may be alike, so only the position makes each key unique. With the range in the
    // key too, a different one that moves up gets a button of its own, and not the one that was
    // pressed.
    for at, range in @sorted key (at, range) {
      <RangeRow span={span_of(range)} detail={describe(range)} on.remove={await on.remove(range)}/>
    }
  </ul>
}

view RangeRow(span: Span, detail: Str, on.remove) {
  <li class.muted={span.last < register.today}>
    <span class="words"><b>{wording.dates(span)}</b><small>{detail}</small></span>
    <button
      class="ghost icon small"
      aria-label="Remove {wording.dates(span)}"
      on.click={await on.remove()}
    >
      <Icon name={icons.x}/>
    </button>
  </li>
}

// `save` is given the first night, the last and the reason. `children` are any other fields.
pub view RangeForm(
  name: Str,
  heading: Str? = none,
  reason_hint: Str? = none,
  save: later fn(Date, Date, Text) fails BadRange | Mistake | Refusal | WentBack,
  children: view(),
  on.close,
) {
  var first: Date? = none
  var last: Date? = none
  var reason = ""

  fn submit() {
    (from, to) = (@first else fail Mistake.blank, @last else fail Mistake.blank)
    await save(from, to, unicode.trim(@reason)) catch BadRange(why) {
      fail Mistake.wrong(explain(why))
    }
  }

  <Form
    name={name}
    heading={heading}
    button="Add"
    clears_problem_on_typing={true}
    save={submit}
    on.close={on.close()}
  >
    <div class="pair">
      <label>"First night" <input type="date" required autofocus value={edit @first}/></label>
      <label>"Last night" <input type="date" required value={edit @last}/></label>
    </div>
    children()
    <label>
      "Reason"
      <input aria-label="Reason" autocomplete="off" placeholder="Optional" value={edit @reason}/>
      if reason_hint is some(hint) { <small>{hint}</small> }
    </label>
  </Form>
}

fn explain(why: BadRange) -> Text {
  match why {
    :ends_before_start => "The last night can't be before the first."
    :too_long => "A range can cover up to {span.max_nights} nights."
  }
}
