// The big button that moves the routine on by one step.
import browser
import ../presses

var big_button: HTMLElement? = none

// Hands Enter back to the big button, once another control has been used. Window.focus would also
// scroll to it, which on a phone moves the box from under the finger.
pub action take_focus() {
  restart if running

  await next_draw()
  if @big_button is some(button) { button.focus(prevent_scroll: true) }
}

pub view StepButton(on.press, children: view()) {
  <button
    class="primary large"
    autofocus
    on.mount={@big_button = element}
    on.click={if presses.is_deliberate() { on.press() }}
  >
    children()
  </button>
}
