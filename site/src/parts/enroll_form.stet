// The dialog in which a volunteer, old or new, is given a place in a study.
import text_search
import widgets/combobox
import widgets/dialog
import ../commands
import ../register
import ../rules/roster { EnrollmentId }
import ../rules/study { StudyId }
import ../rules/volunteer { Code }
import ../wording

const max_suggestions = 50

pub view EnrollForm(study: StudyId, on.close) {
  var typed = ""
  var problem: Text? = none

  live code = volunteer.read_code(@typed)
  live is_new = @code is some(code) and not register.roster.volunteers.has(code)
  live suggestions = suggest(@typed)

  fn suggest(words: Str) -> List<Text> {
    var codes: List<Text> = [register.next_code]
    for code, _ in register.roster.volunteers {
      can_join =
        register.roster.enrollments.get(EnrollmentId { study, code })?.has_dropped_out else true

      // A member's whole code is listed too, or Enter would pick a longer one that has it inside.
      if can_join or code == volunteer.read_code(words) { codes.push(code) }
    }

    codes.retain(code => text_search.contains(code, words.trim()))

    // Enter picks the first one, so that half a code isn't taken for a new volunteer's.
    codes.sort_by(code => not code.equals_no_case_ascii(words.trim()))
    codes.truncate(max_suggestions)
    codes
  }

  fn submit() {
    chosen = @code else {
      @problem = wording.code_rule
      return
    }

    commands.enroll(EnrollmentId { study, code: chosen }, is_new: @is_new) catch refusal {
      @problem = wording.explain(register.roster, refusal)
      return
    }

    on.close()
  }

  <dialog.Dialog aria-label="Enroll a volunteer" on.close={on.close()}>
    <form on.submit={submit()}>
      <h2>"Enroll in {wording.title_of(register.roster, study)}"</h2>
      <p class="muted">
        "A newcomer gets one of the least filled orders. A tie is drawn at random."
      </p>
      <label>
        "Volunteer's code"
        <combobox.Combobox
          aria-label="Volunteer's code"
          autofocus
          placeholder="Pick one, or type a new one"
          text={@typed}
          options={@suggestions}
          no_options=""
          mode={:auto_highlight}
          popup_class="code-list"
          on.input={(@typed, @problem) = (value, none)}
          on.pick={(@typed, @problem) = (value, none)}
        >
          view row(code) { {code} " " <small class="muted">{describe(code)}</small> }
        </combobox.Combobox>
        // A mistyped code would make a second record of one person, whose rest gaps nobody keeps.
        if @is_new {
          <small>"Nobody has this code yet, so this adds a new volunteer."</small>
        }
      </label>
      if @problem is some(message) { <p class="alert danger" role="alert">{message}</p> }
      <footer>
        <button type="button" on.click={on.close()}>"Cancel"</button>
        <button class="primary">
          if @is_new { "Add and enroll" } else { "Enroll" }
        </button>
      </footer>
    </form>
  </dialog.Dialog>
}

fn describe(code: Str) -> Text {
  register.roster.volunteers.get(Code.of(code) else return "") else "New volunteer"
}
