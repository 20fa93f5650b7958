// The buttons of the Fill and Count steps, which keep Enter with the big one.
import browser
import ../dialogs/question
import ../presses

var big_button: HTMLElement? = none

// Waits until the press has been handled, and any question that it asked has been answered. A press
// that was ignored as hasty leaves the focus alone.
action hand_enter_back(press: Int) {
  restart if running

  await next_draw()
  if presses.last_ignored == press { return }
  await until not question.is_open
  await next_draw()

  // Window.focus would also scroll to it, which on a phone moves the box from under the finger.
  if @big_button is some(button) { button.focus(prevent_scroll: true) }
}

// Runs its own `on.click` as any button does, and then hands Enter back to the big button.
pub view RoutineButton(children: view(), ...button) {
  <button on.click={hand_enter_back(presses.latest)} ...>children()</button>
}

// The big button, which moves the routine on by one step, and ignores a hasty press. The claims in
// app.stet can't see a check that's made here, so a handler that ticks off or counts makes its own,
// and says so with `handler_admits`.
pub view StepButton(on.press, children: view(), handler_admits: Bool = false) {
  <RoutineButton
    class="primary large"
    autofocus
    on.mount={@big_button = element}
    on.click={if handler_admits or presses.admit() { on.press() }}
  >
    children()
  </RoutineButton>
}
