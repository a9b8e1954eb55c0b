test "capitals, punctuation and spacing make no difference" {
  expect keys_of("  “The Fox,” she\nsaid — twice!") == ["the", "fox", "she", "said", "twice"]
  expect keys_of("well-known,isn’t it") == keys_of("Well known: isnt it?")
  expect keys_of("Don't pay 1,000") == ["dont", "pay", "1000"]
}

test "a decimal point counts, and so does a fraction" {
  expect keys_of("Take 3.5 pints") != keys_of("Take 35 pints")
  expect keys_of("Take ½ pint") != keys_of("Take pint")
}

test "an accent counts, however it was typed" {
  expect keys_of("Caf\u{e9}") == keys_of("cafe\u{301}")
  expect keys_of("café") != keys_of("cafe")
}

test "an invisible character neither parts a word nor changes it" {
  expect keys_of("scrip\u{ad}torium") == ["scriptorium"]
}

test "punctuation alone is no word" { expect count_in(each("", " ", "... — !", "❤️")) == 0 }

test "a word is shown as it was written" {
  written = words_of("— “Sea-girt,” he said - twice").map(word => word.written)
  expect written == ["— “Sea-", "girt,”", "he", "said -", "twice"]
}

test "the words of two texts are those of one and then the other" (first: Text, second: Text) {
  expect keys_of("{first} {second}") == keys_of(first) + keys_of(second)
}

expect words_of("“Abbot's,” she said —").map(word => word.bare()) == ["Abbot's", "she", "said"]
