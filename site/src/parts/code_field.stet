// The field in which the code of a volunteer, old or new, is given for a place in a study.
import text_search
import widgets/combobox
import ../register
import ../rules/roster { EnrollmentId }
import ../rules/study { StudyId }
import ../rules/volunteer { Code }

const max_suggestions = 50

// Says whether what was typed is a code that nobody has yet.
pub fn is_new_code(typed: Str) -> Bool {
  volunteer.read_code(typed) is some(code) and not register.roster.volunteers.has(code)
}

// `add_button` is the label of the form's button, when that adds a new volunteer.
pub view CodeField(label: Str, study: StudyId, typed: Str, add_button: Str, on.input: Text) {
  // The widget's own list would float over the form's buttons. This one pushes them down, so it has
  // to outlast a press outside it, which closes `list`, or they'd move from under the click.
  var is_listing = false

  live suggestions = suggest(study, typed)
  live list = combobox.choices(@suggestions, on.pick: pick(value))
  live is_showing = @is_listing and not @suggestions.is_empty()

  // Every suggestion has what was typed inside it, so any other is a longer code.
  live may_be_half =
    is_new_code(typed) and @suggestions.any(code => code != volunteer.read_code(typed))

  fn offer() {
    @list.start_over()
    @is_listing = true
  }

  fn put_away() {
    @list.close()
    @is_listing = false
  }

  fn pick(code: Text) {
    on.input(code)
    put_away()
  }

  fn press(key: KeyEvent) {
    if key.key == "Escape" and @is_showing {
      key.prevent_default()
      put_away()
    } else if @list.press(key) {
      @is_listing = @list.is_open
    } else if key.key == "Enter" and @may_be_half {
      key.prevent_default()
    }
  }

  <div class="code-field" on.keydown={press(event)}>
    <label>
      {label}
      <input
        role="combobox"
        aria-label={label}
        aria-autocomplete="list"
        aria-expanded={@is_showing}
        aria-controls={@list.id}
        aria-activedescendant={@list.active_id}
        autofocus
        autocomplete="off"
        placeholder="Pick one, or type a new one"
        value={typed}
        on.input={
          on.input(value)
          offer()
        }
        on.click={offer()}
        on.blur={@list.close()}
      />
      // A mistyped code would make a second record of one person, whose rest gaps nobody keeps.
      if is_new_code(typed) {
        <small>"Nobody has this code yet, so this adds a new volunteer."</small>
      }
      if @may_be_half {
        <small role="status">
          "It's part of a longer code in the list, so Enter won't add it. Press “{add_button}”."
        </small>
      }
    </label>
    if @is_showing {
      <ul
        id={@list.id}
        role="listbox"
        aria-label="Suggestions"
        tabindex="-1"
        on.mousedown.prevent={}
      >
        for at, code in @suggestions key code {
          <li
            id={@list.option_id(at)}
            role="option"
            aria-selected={at == @list.active}
            on.click={pick(code)}
          >
            {code} " " <small class="muted">{describe(code)}</small>
          </li>
        }
      </ul>
    }
  </div>
}

fn suggest(study: StudyId, words: Str) -> List<Text> {
  var codes: List<Text> = [register.next_code]
  for code, _ in register.roster.volunteers {
    can_join =
      register.roster.enrollments.get(EnrollmentId { study, code })?.has_dropped_out else true

    // A member is listed too once their whole code is typed, so that it isn't taken to be unknown.
    if can_join or code == volunteer.read_code(words) { codes.push(code) }
  }

  codes.retain(code => text_search.contains(code, words.trim()))
  codes.sort_by(code => not code.equals_no_case_ascii(words.trim()))
  codes.truncate(max_suggestions)
  codes
}

fn describe(code: Str) -> Text {
  register.roster.volunteers.get(Code.of(code) else return "") else "New volunteer"
}
