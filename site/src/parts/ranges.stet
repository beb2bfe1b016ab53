// What the lab's ranges and a volunteer's have in common.
import icons { Icon }
import time { Date }
import ../register
import ../rules/span { Span }
import ../wording

pub view SpanFields(edit first: Date?, edit last: Date?) {
  <div class="pair">
    <label>"First night" <input type="date" required autofocus value={edit @first}/></label>
    <label>"Last night" <input type="date" required value={edit @last}/></label>
  </div>
}

// Sorts ranges by date, with those that are over at the end.
pub fn sort_key(span: Span, today: Date) -> (Bool, Date) { (span.last < today, span.first) }

pub view RangeList(children: view(), ...ul) {<ul class="ranges" ...>children()</ul>}

pub view RangeRow(span: Span, detail: Str, on.remove) {
  <li class.muted={span.last < register.today}>
    <span class="words"><b>{wording.dates(span)}</b><small>{detail}</small></span>
    <button
      class="ghost icon small"
      aria-label="Remove {wording.dates(span)}"
      on.click={await on.remove()}
    >
      <Icon name={icons.x}/>
    </button>
  </li>
}
