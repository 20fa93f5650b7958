// Whatever a press brings up appears under the finger, so a double click or a shaky hand would tick
// off a dose that was never placed, or answer a question unseen.
import browser

const settling_time = 500ms

// The number of the press that's being handled, and whether an earlier one had yet to settle.
pub var latest = 0
var is_hasty = false

// The number of the last press that `admit` turned away.
pub var last_ignored: Int? = none

action settle(press: Int) {
  skip if running for press

  await sleep(settling_time)
}

// Hears each press before its control does, since dialogs and widgets keep some to themselves. A
// tap, Enter and Space all come as clicks, and Tab only moves the focus.
pub fn listen_in(page: HTMLElement) {
  page.on_click(_ => hear(), capture: true)
  page.on_keydown(event => hear_key(event), capture: true)
}

fn hear_key(event: KeyboardEvent) {
  match event.key {
    "Enter" if event.repeat => event.prevent_default()
    "Escape" | "ArrowLeft" | "ArrowRight" | "Home" | "End" => hear()
    else => {}
  }
}

pub fn hear() {
  @is_hasty = settle.running
  @latest += 1
  settle(@latest)
}

// Lets the latest press through, or turns it away as hasty and returns false. One that's turned
// away starts no wait of its own, so it doesn't put off the next.
pub fn admit() -> Bool {
  if not @is_hasty { return true }
  settle.stop_for(@latest)
  @last_ignored = @latest
  false
}
