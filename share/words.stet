// How a text is divided into words. Capitals and punctuation are kept to be shown, but apart from a
// decimal mark they make no difference when words are compared.
import unicode

// `written` has the punctuation around the word. Two words are the same if their keys are.
pub data Word { written: Text, key: Text }

// The word as it was spelled, without the punctuation around it.
pub fn Word.bare(self) -> Text { unicode.trim_where(@written, c => not is_letter(c)) }

pub fn words_of(text: Str) -> List<Word> {
  var words = List<Word>(), opening = ""
  for chunk in unicode.words(text) {
    for piece in pieces_of(chunk) {
      key = key_of(piece)
      if not key.is_empty() {
        words.push(Word { written: opening + piece, key })
        opening = ""
      } else if words.is_empty() {
        opening += "{piece} "
      } else {
        // A dash between spaces is no word, so it's shown with the one before it.
        last = words.size - 1
        words[last].written += " {piece}"
      }
    }
  }

  words
}

pub fn keys_of(text: Str) -> List<Text> { words_of(text).map(word => word.key) }

pub fn count_in(text: Str) -> Int { words_of(text).size }

// Cuts a run of text that has no spaces where punctuation parts two words, as in "well-known".
fn pieces_of(chunk: Str) -> List<Text> {
  var pieces = List<Text>(), piece = "", gap = "", last_letter: Char? = none
  for c in chunk.chars {
    if is_letter(c) {
      if last_letter is some(before) and parts_words(before, gap, c) {
        pieces.push(replace(edit piece, ""))
      }

      (last_letter, gap) = (c, "")
    } else if not unicode.is_default_ignorable(c) {
      gap.push_char(c)
    }

    piece.push_char(c)
  }

  pieces.push(piece)
  pieces
}

// Whether `gap`, between two letters or digits, ends a word. It doesn't in "don't" or "1,000".
fn parts_words(before: Char, gap: Str, after: Char) -> Bool {
  match gap {
    "" | "'" | "’" | "‘" | "`" | "´" => false
    "," | "." => not (before.is_digit() and after.is_digit())
    else => true
  }
}

fn key_of(piece: Str) -> Text {
  var letters = ""
  for (at, c) in unicode.char_indices(piece) {
    if is_letter(c) {
      letters.push_char(c)
    } else if is_decimal_mark(piece, at) {
      letters.push('.')
    }
  }

  unicode.nfc(unicode.fold_full(letters))
}

const ascii_digits = ascii_set("0123456789")

// The mark in "3.5" or "3,5" changes the number, but the comma in "1,000" doesn't.
fn is_decimal_mark(piece: Str, at: Size) -> Bool {
  if piece[at] is not '.' | ',' or at == 0 or not piece[at - 1].is_digit() { return false }
  digits_after = piece.bytes.skip(at + 1, ascii_digits) - (at + 1)
  digits_after > 0 and not (piece[at] == ',' and digits_after == 3)
}

// Accents count as letters, and so do numerals such as 7 and ½.
fn is_letter(c: Char) -> Bool {
  (unicode.is_letter(c) or is_numeral(c) or unicode.mark_category(c) is not none)
    and not unicode.is_default_ignorable(c)
}

fn is_numeral(c: Char) -> Bool {
  unicode.category(c) is :decimal_number | :letter_number | :other_number
}
