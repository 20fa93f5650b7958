// Which screen is showing. It's saved, so the page reopens where it was left.
import json { Json }
import storage

pub table Screen | label: Str {
  bottles        | "Bottles"
  fill           | "Fill"
  count          | "Count"
  refills        | "Refills"
}

Screen is Json

live saved = storage.slot("screen", Screen.bottles)

// This doesn't follow other tabs, since leaving a screen would close a form that's being typed in.
pub var screen = @saved.value

pub fn show(next: Screen) {
  @screen = next
  @saved.set(next)
  Window.scroll_into_view("masthead")
}
