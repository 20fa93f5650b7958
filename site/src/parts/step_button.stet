// The big button that moves the routine on by one step.

// The next step's button appears in the same place, so a double click or a shaky finger would tick
// off a dose that was never placed. Presses this soon after another are ignored.
const settling_time = 500ms

action settle() {
  skip if running

  await sleep(settling_time)
}

pub fn is_deliberate_press() -> Bool {
  if settle.running { return false }
  settle()
  true
}

pub view StepButton(on.press, children: view()) {
  <button
    class="primary large"
    autofocus
    on.click={if is_deliberate_press() { on.press() }}
    on.keydown.enter={if event.repeat { event.prevent_default() }}
  >
    children()
  </button>
}
