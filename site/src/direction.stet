// Which way a text runs.
import unicode

// The `dir` for a text, which is that of its first letter. A browser's "auto" would also go by some
// punctuation and numerals, and by each line of a field.
pub fn direction_of(text: Str) -> Literal {
  for c in text.chars {
    if unicode.is_letter(c) {
      return if runs_leftward(c) { "rtl" } else { "ltr" }
    }
  }

  "ltr"
}

// Unicode keeps these ranges for scripts that run right to left, such as Hebrew and Arabic.
table runs_leftward(letter: Char) -> Bool {
  '\u{590}'..='\u{8ff}'     => true
  '\u{fb1d}'..='\u{fdff}'   => true
  '\u{fe70}'..='\u{feff}'   => true
  '\u{10800}'..='\u{10fff}' => true
  '\u{1e800}'..='\u{1efff}' => true
  else                      => false
}

expect direction_of(each("", "1, 2!", "؟ ٣", "“Go” שלום", "Ωμέγα", "नमस्ते", "猫", "ﬁsh")) == "ltr"

expect direction_of(each("“3” שלום said", "قط", "ܫܠܡܐ", "ދިވެހި", "ߒߞߏ", "\u{fb2a}", "ﻻ", "𐤀", "𞤀"))
  == "rtl"
