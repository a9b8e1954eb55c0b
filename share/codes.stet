// A game's code is both its id and its invitation, so it has to be hard to guess and easy to say.

// This leaves out the characters that are mistaken for each other, such as O and 0.
const alphabet = "ABCDEFGHJKMNPQRSTUVWXYZ23456789"
const length = 8

pub fn draw() -> Text {
  var code = ""
  for _ in 0..length { code.push_char(Char(alphabet[Random.below(alphabet.size)])) }
  code
}
