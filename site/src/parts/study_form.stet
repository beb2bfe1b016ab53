// The dialog in which a study is made or edited.
import unicode
import ../commands
import ../register
import ../rules/orders
import ../rules/study { Places, Rest, Study, StudyId }
import ./conditions { Legend, Sequence }
import ./conditions_field { ConditionsField, Naming }
import ./form { Form, Mistake }

// Returns what's wrong with a study's title or conditions, if anything is.
fn problem_with(title: Str, names: [Text]) -> Text? {
  if title.is_empty() { return "Give the study a title." }
  if not orders.min_conditions <= names.size <= orders.max_conditions {
    return "A study needs from {orders.min_conditions} to {orders.max_conditions} conditions."
  }

  if Set.of(names.map(name => unicode.name_key(name))).size < names.size {
    return "Two of the conditions have the same name."
  }

  none
}

// With no `id`, it makes a new study.
pub view StudyForm(id: StudyId? = none, on.close) {
  // The study as it was when the form opened. Save is refused if another tab has edited it since.
  var seen: Study? = if id is some(known) { register.roster.studies.get(known) } else { none }
  var title: Text = @seen?.title else ""
  var naming = Naming(@seen?.conditions else [])
  var rest: Rest? = @seen?.rest else 3
  var places: Places? = @seen?.places_per_order else 2

  live heading = if id is none { "New study" } else { "Edit study" }
  live are_conditions_fixed = id is some(known) and register.roster.has_members(known)
  live names = @naming.names()
  live draft = drafted()

  fn drafted() -> Study? {
    if not orders.min_conditions <= @names.size <= orders.max_conditions { return none }
    Study {
      title: unicode.trim(@title),
      conditions: @names,
      rest: try @rest,
      places_per_order: try @places,
    }
  }

  fn save() {
    if problem_with(unicode.trim(@title), @names) is some(why) { fail Mistake.wrong(why) }
    study = drafted() else fail Mistake.blank
    if id is some(known) {
      before = @seen else panic("the form is only opened for a study that's there")
      await commands.revise_study(known, before, study)
    } else {
      await commands.add_study(study)
    }
  }

  <Form
    name={@heading}
    button={if id is none { "Create study" } else { "Save" }}
    save={save}
    on.close={on.close()}
  >
    <label>"Title" <input autofocus placeholder="Evening light" value={edit @title}/></label>
    <div class="field">
      if @are_conditions_fixed and @seen is some(study) {
        <b>"Conditions"</b>
        <Legend study={study}/>
        <small>"These can't change now that someone has joined."</small>
      } else {
        <ConditionsField naming={edit @naming}/>
        <small>"Such as dim light or background noise. Press Enter after each."</small>
      }
    </div>
    <div class="pair">
      <label>
        "Rest gap"
        <input aria-label="Rest gap" required inputmode="numeric" value={edit @rest}/>
        <small>"Nights at home before and after each lab night."</small>
      </label>
      <label>
        "Places per order"
        <input aria-label="Places per order" required inputmode="numeric" value={edit @places}/>
        <small>"More can be added later."</small>
      </label>
    </div>
    if @draft is some(study) { <Preview study={study}/> }
  </Form>
}

view Preview(study: Study) {
  <div class="preview stack">
    <p>
      "{study.order_count()} orders · {study.place_count()} volunteers · {study.place_count() * study.night_count()} lab nights"
    </p>
    <div class="row">
      for order in 0..study.order_count() { <Sequence study={study} order={order}/> }
    </div>
  </div>
}
