// A game's code is both its id and its invitation, so it has to be hard to guess and easy to say.

// This leaves out the characters that are mistaken for each other, such as O and 0.
const alphabet = "ABCDEFGHJKMNPQRSTUVWXYZ23456789"
const length = 8

pub fn draw() -> Text {
  var code = ""
  for _ in 0..length { code.push_char(Char(alphabet[Random.below(alphabet.size)])) }
  code
}

// A code as it's shown, such as K7QM-2X9D.
pub fn written(code: Str) -> Text {
  first_half = code.first_bytes(length / 2)
  "{first_half}-{code[first_half.size..]}"
}

// The code that someone meant, whatever capitals, spaces and hyphens they typed.
pub fn tidy(typed: Str) -> Text { typed.trim().replace("-", "").replace(" ", "").upper_ascii() }
