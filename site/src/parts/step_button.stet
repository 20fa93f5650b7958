// The big button that moves the routine on by one step.
import browser

// The next step's button appears in the same place, so a double click or a shaky finger would tick
// off a dose that was never placed. Presses this soon after another are ignored.
const settling_time = 500ms

action settle() {
  skip if running

  await sleep(settling_time)
}

pub fn is_deliberate_press() -> Bool {
  if settle.running { return false }
  settle()
  true
}

var big_button: HTMLElement? = none

// Hands Enter back to the big button, once another control has been used. Window.focus would also
// scroll to it, which on a phone moves the box from under the finger.
pub action take_focus() {
  restart if running

  await next_draw()
  if @big_button is some(button) { button.focus(prevent_scroll: true) }
}

pub view StepButton(on.press, children: view()) {
  <button
    class="primary large"
    autofocus
    on.mount={@big_button = element}
    on.click={if is_deliberate_press() { on.press() }}
    on.keydown.enter={if event.repeat { event.prevent_default() }}
  >
    children()
  </button>
}
