// The buttons of the Fill and Count steps, which keep Enter with the big one.
import browser
import ../presses

var big_button: HTMLElement? = none

// Window.focus would also scroll to the button, which on a phone moves the box from under the
// finger.
action focus_big_button() {
  restart if running

  await next_draw()
  if @big_button is some(button) { button.focus(prevent_scroll: true) }
}

// Hands Enter to the big button once its handler is done, and so after any question that it asks. A
// press that the handler ignores as hasty leaves the focus alone.
pub view RoutineButton(on.press, children: view(), ...button) {
  fn handle_press() {
    press = presses.latest
    await on.press()
    if presses.last_ignored != press { focus_big_button() }
  }

  <button on.click={await handle_press()} ...>children()</button>
}

// The big button, which moves the routine on by one step, and ignores a hasty press. The claims in
// app.stet can't see a check that's made here, so a handler that ticks off or counts makes its own,
// and says so with `handler_admits`.
pub view StepButton(on.press, children: view(), handler_admits: Bool = false) {
  <RoutineButton
    class="primary large"
    autofocus
    on.mount={@big_button = element}
    on.press={if handler_admits or presses.admit() { on.press() }}
  >
    children()
  </RoutineButton>
}
