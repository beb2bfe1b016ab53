// The field in which a study's conditions are named. It looks like combobox.MultiSelect, which
// can't be used, since it ends a name at a comma or a semicolon.
import browser
import unicode

// A name that has been put back in the field, and where it was in the list.
data Correction { at: Size, name: Text }

// The names that have been entered, and the text that's still in the field.
pub type Naming { entered: List<Text>, typed: Text = "", correction: Correction? = none }

pub fn Naming.new(names: [Text]) -> Naming { Naming { entered: copy names } }

fn is_break(letter: Char) -> Bool { letter is '\n' | '\r' | '\t' }

// Returns every name, counting what's in the field. An exact repeat adds nothing.
pub fn Naming.names(self) -> List<Text> {
  var added = List<Text>()
  for line in @typed.replace("\r", "\n").replace("\t", "\n").split('\n') {
    name = unicode.trim(line)
    if not (name.is_empty() or @entered.has(name) or added.has(name)) { added.push(name) }
  }

  at = @correction?.at else @entered.size
  @entered[..at] + added + @entered[at..]
}

fn Naming.enter(edit self) { self = Naming(@names()) }

fn Naming.remove(edit self, name: Str) { self = Naming(@names().filter(other => other != name)) }

fn Naming.correct(edit self, name: Text) {
  @enter()
  at = @entered.find(name) else return
  @typed = @entered.remove(at)
  @correction = Correction { at, name }
}

pub view ConditionsField(edit naming: Naming) {
  fn press(key: KeyEvent) {
    is_idle = @naming.typed.is_empty() and @naming.correction is none
    match key.key {
      "Enter" if not is_idle => @naming.enter()
      "Backspace" if is_idle and not key.repeat =>
        @naming.correct(copy @naming.entered.last() else return)
      "Escape" => {
        @naming.typed = copy @naming.correction?.name else return
        @naming.enter()
      }
      else => return
    }

    key.prevent_default()
  }

  // The browser would run the lines together.
  fn paste(pasted: TextEvent) {
    if not pasted.text.chars.any(is_break) { return }
    (start, end) = pasted.selection else return
    pasted.prevent_default()
    @naming.typed = "{@naming.typed[..start]}{pasted.text}{@naming.typed[end..]}"
    @naming.enter()
  }

  // A new chip can move the form's buttons from under a click, so only another field ends the name.
  fn leave(handle: EventHandle) {
    next = browser.event_of(handle)?.as<FocusEvent>()?.related_target
    if next?.as<HTMLInputElement>() is not none { @naming.enter() }
  }

  <label for="conditions">"Conditions"</label>
  <div class="multi-select" aria-live="polite">
    for name in @naming.entered {
      <span class="chip">
        <button
          type="button"
          class="plain"
          on.click={
            @naming.correct(name)
            Window.focus("conditions")
          }
        >
          {name}
        </button>
        <button
          type="button"
          class="plain chip-remove"
          aria-label="Remove: {name}"
          on.click={
            @naming.remove(name)
            Window.focus("conditions")
          }
        >
          "×"
        </button>
      </span>
    }
    <input
      id="conditions"
      autocomplete="off"
      value={edit @naming.typed}
      on.keydown={press(event)}
      on.paste={paste(event)}
      on.blur={leave(event.handle)}
    />
  </div>
}
