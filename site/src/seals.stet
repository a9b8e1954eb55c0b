// Until the reveal, a version is known only by a letter. The original is Ω, as it is to scholars.
import locale

// The copies of those who leave a game stay in it, so there can be more than 26. After Z comes AA.
pub fn letter(version: Int) -> Text {
  if version == 0 { return "Ω" }
  (laps, place) = ((version - 1) / 26, (version - 1) % 26)
  first = if laps > 0 { letter(laps) } else { "" }
  "{first}{Char(u8('A') + u8(place))}"
}

expect [0, 1, 26, 27, 52, 53, 702, 703].map(letter)
  == ["Ω", "A", "Z", "AA", "AZ", "BA", "ZZ", "AAA"]

// A version's name in the middle of a sentence.
pub fn called(version: Int) -> Text {
  if version == 0 { "the original" } else { letter(version) }
}

pub fn all_called(versions: [Int]) -> Text { locale.list(versions.map(called)) }

pub view Seal(version: Int) {
  <span class="seal" class.original={version == 0}>{letter(version)}</span>
}
