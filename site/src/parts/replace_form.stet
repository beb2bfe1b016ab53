// The dialog in which a volunteer who leaves a study is replaced by a reserve.
import ../commands
import ../register
import ../rules/refusal { Refusal }
import ../rules/replacement { Place, Plan }
import ../rules/roster { EnrollmentId }
import ../rules/trial
import ../rules/volunteer { Code }
import ../wording
import ./code_field { is_new_code }
import ./code_form { CodeForm }
import ./conditions { Sequence }
import ./form { Mistake }

pub view ReplaceForm(leaver: EnrollmentId, on.close) {
  // If there's no place to hand over, the warning says why.
  live place: Place? = place_of(leaver) catch _ { none }

  fn save(reserve: Code) {
    await commands.replace(plan_for(leaver, place_of(leaver), reserve)) catch Refusal(refusal) {
      fail Mistake.wrong(explain(leaver, refusal))
    }
  }

  <CodeForm
    name="Replace a volunteer"
    heading="Replace {leaver.code} in {wording.title_of(register.roster, leaver.study)}"
    study={leaver.study}
    label="Reserve's code"
    button="Replace"
    add_button="Add and replace"
    save={save}
    on.close={on.close()}
  >
    <p class="muted">
      "{leaver.code} becomes a dropout. Nights that they've slept stay on record as theirs."
    </p>
    if @place is some(place) { <Handover leaver={leaver} place={place}/> }
    view warnings_for(typed) {
      if obstacle(leaver, typed) is some(refusal) {
        <p class="alert warning">{explain(leaver, refusal)}</p>
      }
    }
  </CodeForm>
}

view Handover(leaver: EnrollmentId, place: Place) {
  study = register.roster.studies.get(leaver.study) else return

  <dl class="handover">
    <div>
      <dt>"Reserve's order"</dt>
      <dd>"Order {place.order + 1} " <Sequence study={study} order={place.order}/></dd>
    </div>
    <div>
      <dt>"Reserve's date"</dt>
      <dd>
        if place.date is some(date) { {wording.short_date(date)} } else { "No date yet" }
      </dd>
    </div>
  </dl>
}

// This reads the register that's on the screen, so a plan that has this place is what the form
// says.
fn place_of(leaver: EnrollmentId) -> Place fails Refusal {
  replacement.place_of(register.roster, leaver, register.today)
}

fn plan_for(leaver: EnrollmentId, place: Place, reserve: Code) -> Plan {
  Plan { leaver, reserve, is_new: is_new_code(reserve), place }
}

// Returns why the replacement would be refused. The place comes first, so that a leaver whom nobody
// could replace is warned of before any code is typed.
fn obstacle(leaver: EnrollmentId, typed: Str) -> Refusal? {
  place = place_of(leaver) catch refusal { return refusal }
  plan = plan_for(leaver, place, try volunteer.read_code(typed))
  today = register.today
  _ = trial.after(register.roster, it => replacement.apply(edit it, plan, today)) catch refusal {
    return refusal
  }

  none
}

// The usual "they" could be either volunteer here.
fn explain(leaver: EnrollmentId, refusal: Refusal) -> Text {
  match refusal {
    :not_enrolled => "{leaver.code} isn't in this study now."
    :finished => "{leaver.code} has completed every night of this study."
    :already_enrolled => "That volunteer is already in this study."
    :order_fixed => "The reserve has slept a night in another order, so that one is fixed for them."
    else => wording.explain(register.roster, refusal)
  }
}
