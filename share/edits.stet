// The fewest word insertions, deletions and replacements that turn one list of words into another.
// edits_spec.stet says what that means, and proves that no way of editing takes fewer.
import ./edits_spec { fewest, reads, writes }

// One step along both lists. Every kind but `keep` is a change.
pub type Step = keep(Text) | replace(from: Text, to: Text) | insert(Text) | delete(Text)

pub fn Step.is_change(self) -> Bool { self is not :keep(_) }

pub fn distance(from: [Text], to: [Text]) -> Int {
  claim result == fewest(from, to)

  distances(from, to)[0][0]
}

// A way from one list to the other with the fewest changes.
pub fn steps(from: [Text], to: [Text]) -> List<Step> {
  claim reads(result) == from and writes(result) == to
  claim result.count(step => step.is_change()) == fewest(from, to)

  left = distances(from, to)
  var found = List<Step>(), i: Size = 0, j: Size = 0
  while i < from.size or j < to.size {
    invariant i <= from.size and j <= to.size
    invariant reads(found) == from[..i] and writes(found) == to[..j]
    invariant found.count(step => step.is_change()) + fewest(from[i..], to[j..]) == fewest(from, to)

    has_both = i < from.size and j < to.size
    if has_both and from[i] == to[j] and left[i][j] == left[i + 1][j + 1] {
      found.push(:keep(from[i]))
      (i, j) = (i + 1, j + 1)
    } else if i < from.size and left[i][j] == left[i + 1][j] + 1 {
      found.push(:delete(from[i]))
      i += 1
    } else if j < to.size and left[i][j] == left[i][j + 1] + 1 {
      found.push(:insert(to[j]))
      j += 1
    } else {
      found.push(:replace(from[i], to[j]))
      (i, j) = (i + 1, j + 1)
    }
  }

  found
}

// The distance from each tail of `from` to each tail of `to`.
fn distances(from: [Text], to: [Text]) -> List<List<Int>> {
  claim result.size == from.size + 1
  claim every i in 0..=from.size { is_row(result[i], from[i..], to) }

  var rows = List.filled(from.size + 1, List<Int>())
  rows[from.size] = List.filled_by(to.size + 1, j => to.size - j)
  for i in reverse 0..from.size {
    invariant every done in i + 1..=from.size { is_row(rows[done], from[done..], to) }

    rows[i] = row_above(rows[i + 1], from[i..], to)
  }

  rows
}

fn row_above(below: [Int], from: [Text], to: [Text]) -> List<Int> {
  proved require from.size > 0 and is_row(below, from[1..], to)
  claim is_row(result, from, to)

  var row = List.filled(to.size + 1, Int(from.size))
  for j in reverse 0..to.size {
    // Each distance comes from three that are already known: below, to the right, and diagonally.
    invariant every done in j + 1..=to.size { row[done] == fewest(from, to[done..]) }

    replacing = if from[0] == to[j] { 0 } else { 1 }
    row[j] = min(below[j + 1] + replacing, min(below[j], row[j + 1]) + 1)
  }

  row
}

spec fn is_row(row: [Int], from: [Text], to: [Text]) -> Bool {
  row.size == to.size + 1 and every j in 0..=to.size { row[j] == fewest(from, to[j..]) }
}
