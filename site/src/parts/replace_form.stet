// The dialog in which a volunteer who leaves a study is replaced by a reserve.
import ../commands
import ../register
import ../rules/refusal { Refusal }
import ../rules/replacement { Place, Plan }
import ../rules/roster { EnrollmentId }
import ../rules/volunteer { Code }
import ../wording
import ./code_field { is_new_code }
import ./code_form { CodeForm }
import ./conditions { Sequence }
import ./form { Mistake }

pub view ReplaceForm(leaver: EnrollmentId, on.close) {
  live place = place_of(leaver)

  fn save(reserve: Code) {
    await commands.replace(plan_for(leaver, reserve)) catch Refusal(refusal) {
      fail Mistake.wrong(explain(leaver, refusal))
    }
  }

  <CodeForm
    name="Replace a volunteer"
    heading="Replace {leaver.code} in {wording.title_of(register.roster, leaver.study)}"
    study={leaver.study}
    label="Reserve's code"
    button="Replace"
    add_button="Add and replace"
    save={save}
    on.close={on.close()}
  >
    <p class="muted">
      "{leaver.code} becomes a dropout. Nights that they've slept stay on record as theirs."
    </p>
    if @place is some(place) { <Handover leaver={leaver} place={place}/> }
    view warnings_for(typed) {
      if obstacle(leaver, typed) is some(refusal) {
        <p class="alert warning">{explain(leaver, refusal)}</p>
      }
    }
  </CodeForm>
}

view Handover(leaver: EnrollmentId, place: Place) {
  study = register.roster.studies.get(leaver.study) else return

  <dl class="handover">
    <div>
      <dt>"Reserve's order"</dt>
      <dd>"Order {place.order + 1} " <Sequence study={study} order={place.order}/></dd>
    </div>
    <div>
      <dt>"Reserve's date"</dt>
      <dd>
        if place.date is some(date) { {wording.short_date(date)} } else { "No date yet" }
      </dd>
    </div>
  </dl>
}

fn place_of(leaver: EnrollmentId) -> Place? {
  replacement.place_of(register.roster, leaver, register.today) catch _ { return none }
}

// The plan comes from the register that's on the screen, so it's what the form says.
fn plan_for(leaver: EnrollmentId, reserve: Code) -> Plan fails Refusal {
  place = replacement.place_of(register.roster, leaver, register.today)
  Plan { leaver, reserve, is_new: is_new_code(reserve), place }
}

// Returns why the replacement would be refused, by trying it on a copy.
fn obstacle(leaver: EnrollmentId, typed: Str) -> Refusal? {
  {
    _ = replacement.place_of(register.roster, leaver, register.today)
    plan = plan_for(leaver, try volunteer.read_code(typed))
    var after = copy register.roster
    replacement.apply(edit after, plan, register.today)
  } catch refusal {
    return refusal
  }

  none
}

// The usual "they" could be either volunteer here.
fn explain(leaver: EnrollmentId, refusal: Refusal) -> Text {
  match refusal {
    :not_enrolled => "{leaver.code} isn't in this study now."
    :finished => "{leaver.code} has completed every night of this study."
    :already_enrolled => "That volunteer is already in this study."
    :order_fixed => "The reserve has slept a night in another order, so that one is fixed for them."
    else => wording.explain(register.roster, refusal)
  }
}
