// Makes a double click or tap change the register once. The page's runtime drops the second half if
// it lands on another control. But a button can stay and take on another meaning, as a suggested
// move does.
import browser
import ./register

// Two presses of one button are a pair if they're within this many milliseconds.
const quick = 500.0

// The browser may count a slower pair, by the person's own setting, but not one this slow.
const too_slow = 1000.0

// `time` is when the hand pressed, however busy the page was. `changes` is how many had been made.
data Half { button: Element?, time: F64, changes: Int }

var first_half: Half? = none
var is_second_half = false

// Hears each press of the mouse, and each tap, before the click that it leads to.
pub fn press(event: PointerEvent) {
  half = Half {
    button: browser.event_of(event.handle)?.target?.as<Element>()?.closest("button"),
    time: event.time_stamp,
    changes: register.change_count,
  }

  @is_second_half = @first_half is some(first)
    and first.changes != half.changes
    and are_pair(first, half, event.click_count)
  if not @is_second_half { @first_half = half }
}

fn are_pair(first: Half, second: Half, click_count: Int) -> Bool {
  pause = second.time - first.time
  if click_count > 1 {
    pause < too_slow
  } else {
    pause < quick and first.button is not none and second.button == first.button
  }
}

// Drops a second half's click, before any control hears it.
pub fn listen() {
  document.on_click(click => {
    if not @is_second_half { return }
    click.prevent_default()
    click.stop_propagation()
    @is_second_half = false
  }, capture: true)

  // A key ends the pair, so that neither the click nor the change that it makes is taken for a
  // half.
  document.on_keydown(_ => { (@first_half, @is_second_half) = (none, false) }, capture: true)
}
