// What "the fewest changes" means. None of this runs: it's what edits.stet is proved against.
import ./edits { Step }

pub spec fn fewest(from: [Text], to: [Text]) -> Int {
  claim 0 <= result <= from.size + to.size
  decreases from.size + to.size

  if from.is_empty() { return to.size }
  if to.is_empty() { return from.size }
  replacing = fewest(from[1..], to[1..]) + (if from[0] == to[0] { 0 } else { 1 })
  min(replacing, min(fewest(from[1..], to), fewest(from, to[1..])) + 1)
}

// The words that some steps start from.
pub spec fn reads(steps: [Step]) -> [Text] {
  steps.flat_map(step => match step {
    :keep(word) | :replace(word, _) | :delete(word) => [word]
    :insert(_) => []
  })
}

// The words that they end with.
pub spec fn writes(steps: [Step]) -> [Text] {
  steps.flat_map(step => match step {
    :keep(word) | :replace(_, word) | :insert(word) => [word]
    :delete(_) => []
  })
}

// `Ways.heaviest` finds a way with `fewest` changes, and the rest shows that no series of changes
// is shorter, in whatever order they're made.

// A change puts `added` in place of `removed` words at `at`. Each is one word or none.
pub spec data Change { at: Int, removed: Int, added: [Text] }

spec fn changed(words: [Text], change: Change) -> [Text] {
  Change { at, removed, added } = change
  is_possible = 0 <= at and 0 <= removed <= 1 and at + removed <= words.size and added.size <= 1
  if is_possible { words[..at] + added + words[at + removed..] } else { words }
}

spec fn after_all(words: [Text], changes: [Change]) -> [Text] {
  decreases changes.size

  if changes.is_empty() { words } else { after_all(changed(words, changes[0]), changes[1..]) }
}

pub proof fn no_series_is_shorter(words: [Text], changes: [Change]) {
  claim fewest(words, after_all(words, changes)) <= changes.size
  decreases changes.size

  if changes.is_empty() {
    none_to_itself(words)
  } else {
    no_series_is_shorter(changed(words, changes[0]), changes[1..])
    one_change_saves_one(words, changes[0], after_all(words, changes))
  }
}

proof fn none_to_itself(words: [Text]) {
  claim fewest(words, words) == 0

  if words.size > 0 { none_to_itself(words[1..]) }
}

proof fn one_change_saves_one(words: [Text], change: Change, to: [Text]) {
  claim fewest(words, to) <= fewest(changed(words, change), to) + 1
  decreases words.size + to.size

  if to.size > 0 { one_change_saves_one(words, change, to[1..]) }
  if words.size > 0 and change.at > 0 {
    in_tail = Change { ..change, at: change.at - 1 }
    one_change_saves_one(words[1..], in_tail, to)
    if to.size > 0 { one_change_saves_one(words[1..], in_tail, to[1..]) }
  }
}
