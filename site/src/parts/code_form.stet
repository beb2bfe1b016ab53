// A form that gives a volunteer, old or new, a place in a study by their code.
import ../asking { WentBack }
import ../rules/refusal { Refusal }
import ../rules/study { StudyId }
import ../rules/volunteer { Code }
import ../wording
import ./code_field { CodeField, is_new_code }
import ./form { Form, Mistake }

// `add_button` takes the place of `button` while the code is new. `children` go above the field,
// and `warnings_for` is given what's in it.
pub view CodeForm(
  name: Str,
  heading: Str,
  study: StudyId,
  label: Str,
  button: Str,
  add_button: Str,
  save: later fn(Code) fails Mistake | Refusal | WentBack,
  children: view(),
  warnings_for: view(Str),
  on.close,
) {
  var typed = ""
  var problem: Text? = none

  fn submit() {
    await save(volunteer.read_code(@typed) else fail Mistake.wrong(wording.code_rule))
  }

  <Form
    name={name}
    heading={heading}
    button={if is_new_code(@typed) { add_button } else { button }}
    closes_on_outside_click={true}
    problem={edit @problem}
    save={submit}
    on.close={on.close()}
  >
    children()
    // The problem is cleared here, since the frame hears typing but not a choice from the list.
    <CodeField
      label={label}
      study={study}
      typed={@typed}
      add_button={add_button}
      on.input={(@typed, @problem) = (value, none)}
    />
    view warnings() { warnings_for(@typed) }
  </Form>
}
