// The frame that every form is drawn in: a dialog with a heading, a place for a problem, and
// buttons.
import widgets/dialog
import ../asking { WentBack }
import ../register
import ../rules/refusal { Refusal }
import ../wording

// Why a form has nothing to save. The browser points out a field that's blank.
pub type Mistake = wrong(why: Text) | blank

// The form closes once `save` has returned. If that fails, it stays open, and shows the problem in
// place of its `warnings`. Pass a `problem` only to read or set it from outside. `name` is what a
// screen reader calls the dialog, and is its heading unless that's given.
pub view Form(
  name: Str,
  heading: Str? = none,
  button: Str,
  save: later fn() fails Mistake | Refusal | WentBack,
  closes_on_outside_click: Bool = false,
  clears_problem_on_typing: Bool = false,
  is_destructive: Bool = false,
  is_ready: Bool = true,
  edit problem: Text? = none,
  children: view(),
  warnings: view(),
  on.close,
) {
  fn submit() {
    await save() catch failure {
      match failure {
        Mistake(:wrong(why)) => @problem = why
        Mistake(:blank) => @problem = none
        Refusal(refusal) => @problem = wording.explain(register.roster, refusal)
        WentBack(_) => {}
      }

      return
    }

    await on.close()
  }

  <Modal name={name} closes_on_outside_click={closes_on_outside_click} on.close={on.close()}>
    <form on.submit={await submit()} on.input={if clears_problem_on_typing { @problem = none }}>
      <h2>{heading else name}</h2>
      children()
      if @problem is some(message) {
        <p class="alert danger" role="alert">{message}</p>
      } else {
        warnings()
      }
      <footer>
        <button type="button" on.click={on.close()}>"Cancel"</button>
        <button class={if is_destructive { "danger" } else { "primary" }} disabled={not is_ready}>
          {button}
        </button>
      </footer>
    </form>
  </Modal>
}

view Modal(name: Str, closes_on_outside_click: Bool, children: view(), on.close) {
  if closes_on_outside_click {
    <dialog.Dialog aria-label={name} on.close={on.close()}>children()</dialog.Dialog>
  } else {
    <dialog.AlertDialog aria-label={name} on.close={on.close()}>children()</dialog.AlertDialog>
  }
}
