// Every amount is a whole number of half tablets, so nothing is ever rounded.

// These limits are far above any real label. They only catch a number typed in the wrong field.
pub const max_dose_tablets = 99
pub const max_count_tablets = 9999

pub type Halves = Int where it >= 0

// What one compartment gets from one bottle.
pub type Dose = Int where 0 <= it <= 2 * max_dose_tablets

// What a person counts in a bottle.
pub type Count = Int where 0 <= it <= 2 * max_count_tablets

// Reads "2", "1.5", "1,5", "½", "1½", "1/2" or "1 1/2". Any other fraction is refused, since
// rounding it would change a dose.
pub fn parse(typed: Str) -> Halves? {
  text = typed.trim()
  if text == "1/2" { return 1 }
  for half in ["½", " 1/2", ".5", ",5", ".50"] {
    whole = text.strip_suffix(half) else continue
    return if whole.is_empty() { 1 } else { (try parse_whole(whole.trim())) + 1 }
  }

  parse_whole(text.strip_suffix(".0") else text)
}

fn parse_whole(digits: Str) -> Halves? {
  tablets = try u32.of(try digits.parse_digits(10))
  2 * Int(tablets)
}

// Gives "0", "½", "1" or "1½".
pub fn number(halves: Int) -> Text {
  if halves == 1 { return "½" }
  if halves % 2 == 1 { "{halves / 2}½" } else { "{halves / 2}" }
}

// Gives "½ tablet", "1 tablet" or "1½ tablets".
pub fn phrase(halves: Int) -> Text {
  noun = if halves is 1 | 2 { "tablet" } else { "tablets" }
  "{number(halves)} {noun}"
}
