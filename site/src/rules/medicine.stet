// What's copied from a bottle's label, and what its tablets look like.
import json { Json }
import unicode
import ./directions { Directions }

pub type Color = white | yellow | orange | pink | red | purple | blue | green | brown
pub Color is Json

pub type Shape = round | oval | square | capsule
pub Shape is Json

pub data Look is Json { color: Color = :white, shape: Shape = :round }

pub data Medicine is Json {
  name: Text,
  strength: Text = "",
  note: Text = "",
  look: Look = Look {},
  directions: Directions,
}

// The strength is always shown with the name, since one medicine often comes in two strengths.
pub fn Medicine.title(self) -> Text {
  if @strength.is_empty() { @name } else { "{@name} {@strength}" }
}

// Case and spaces make no difference to a key. A pasted title may have spaces of any kind.
pub fn Medicine.title_key(self) -> Text {
  var visible = ""
  for letter in @title().chars {
    if not letter.is_space() and not unicode.is_default_ignorable(letter) {
      visible.push_char(letter)
    }
  }

  unicode.name_key(visible)
}
