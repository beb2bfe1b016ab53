// The field in which the code of a volunteer, old or new, is given for a place in a study.
import text_search
import widgets/combobox
import ../register
import ../rules/roster { EnrollmentId }
import ../rules/study { StudyId }
import ../rules/volunteer { Code }

const max_suggestions = 50

// Says whether what was typed is a code that nobody has yet.
pub fn is_new_code(typed: Str) -> Bool {
  volunteer.read_code(typed) is some(code) and not register.roster.volunteers.has(code)
}

pub view CodeField(label: Str, study: StudyId, typed: Str, on.input: Text) {
  live suggestions = suggest(study, typed)

  <label>
    {label}
    <combobox.Combobox
      aria-label={label}
      autofocus
      placeholder="Pick one, or type a new one"
      text={typed}
      options={@suggestions}
      no_options=""
      mode={:auto_highlight}
      popup_class="code-list"
      on.input={on.input(value)}
      on.pick={on.input(value)}
    >
      view row(code) { {code} " " <small class="muted">{describe(code)}</small> }
    </combobox.Combobox>
    // A mistyped code would make a second record of one person, whose rest gaps nobody keeps.
    if is_new_code(typed) {
      <small>"Nobody has this code yet, so this adds a new volunteer."</small>
    }
  </label>
}

fn suggest(study: StudyId, words: Str) -> List<Text> {
  var codes: List<Text> = [register.next_code]
  for code, _ in register.roster.volunteers {
    can_join =
      register.roster.enrollments.get(EnrollmentId { study, code })?.has_dropped_out else true

    // A member's whole code is listed too, or Enter would pick a longer one that has it inside.
    if can_join or code == volunteer.read_code(words) { codes.push(code) }
  }

  codes.retain(code => text_search.contains(code, words.trim()))

  // Enter picks the first one, so that half a code isn't taken for a new volunteer's.
  codes.sort_by(code => not code.equals_no_case_ascii(words.trim()))
  codes.truncate(max_suggestions)
  codes
}

fn describe(code: Str) -> Text {
  register.roster.volunteers.get(Code.of(code) else return "") else "New volunteer"
}
