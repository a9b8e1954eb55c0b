// Until the reveal, a version is known only by a letter. The original is Ω, as it is to scholars.
import locale

pub fn letter(version: Int) -> Text {
  if version == 0 { "Ω" } else { "{Char(u8('A') + u8(version - 1))}" }
}

// A version's name in the middle of a sentence.
pub fn called(version: Int) -> Text {
  if version == 0 { "the original" } else { letter(version) }
}

pub fn all_called(versions: [Int]) -> Text { locale.list(versions.map(called)) }

pub view Seal(version: Int) {
  <span class="seal" class.original={version == 0}>{letter(version)}</span>
}
