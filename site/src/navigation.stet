// Which screen is showing. It's saved, so the page reopens where it was left.
import json { Json }
import storage

pub table Screen | label: Str {
  bottles        | "Bottles"
  fill           | "Fill"
  count          | "Count"
  refills        | "Refills"
}

Screen is Json

live saved = storage.slot("screen", Screen.bottles)

pub live screen = @saved.value

pub fn show(next: Screen) {
  @saved.set(next)
  Window.scroll_into_view("masthead")
}
