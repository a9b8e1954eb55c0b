test "capitals, punctuation and spacing make no difference" {
  expect keys_of("  “The Fox,” she\nsaid — twice!") == ["the", "fox", "she", "said", "twice"]
  expect keys_of("well-known,isn’t it") == keys_of("Well known: isnt it?")
  expect keys_of("Don't pay 1,000") == ["dont", "pay", "1000"]
}

test "a decimal point counts, and so does a fraction" {
  expect keys_of("Take 3.5 pints") != keys_of("Take 35 pints")
  expect keys_of("Take ½ pint") != keys_of("Take pint")
}

test "two numbers are the same word just when they're the same number" {
  // Each is a way to write a number, with that number in hundredths.
  var numbers = List<(Text, Int)>()
  for digits in [1, 12, 105, 1_205, 12_345, 1_234_567] {
    for mark in [".", ","] {
      numbers.push(("{digits / 10}{mark}{digits % 10}", digits * 10))
      numbers.push(("{digits / 100}{mark}{(digits % 100).zero_pad(2)}", digits))
    }

    numbers.push(("{digits}", digits * 100))
    numbers.push(("{digits.with_commas()}", digits * 100))
    numbers.push(("({digits}).", digits * 100))
    numbers.push(("{digits.with_commas()}.5", digits * 100 + 50))
  }

  for (written, value) in numbers {
    expect count_in(written) == 1
    for (other, other_value) in numbers {
      expect (keys_of(written) == keys_of(other)) == (value == other_value)
    }
  }
}

test "no letter or numeral of any script is dropped" {
  for category in ["L", "N"] {
    for range in (unicode.category_ranges(category) else never).chunks(2) {
      c = Char.of(range[0]) else never
      expect unicode.is_default_ignorable(c) or count_in("{c}") == 1
    }
  }
}

test "an accent counts, however it was typed" {
  expect keys_of("Caf\u{e9}") == keys_of("cafe\u{301}")
  expect keys_of("café") != keys_of("cafe")
}

test "an invisible character neither parts a word nor changes it" {
  expect keys_of("scrip\u{ad}torium") == ["scriptorium"]
}

test "punctuation alone is no word" { expect count_in(each("", " ", "... — !", "❤️")) == 0 }

test "a word is shown as it was written" {
  written = words_of("— “Sea-girt,” he said - twice").map(word => word.written)
  expect written == ["— “Sea-", "girt,”", "he", "said -", "twice"]
}

test "the words of two texts are those of one and then the other" (first: Text, second: Text) {
  expect keys_of("{first} {second}") == keys_of(first) + keys_of(second)
}

expect words_of("“Abbot's,” she said —").map(word => word.bare()) == ["Abbot's", "she", "said"]
