// The fewest word insertions, deletions and replacements that turn one list of words into another.
// edits_spec.stet says what that means, and proves that no way of editing takes fewer.
import ./edits_spec { fewest, reads, writes }

// One step along both lists. Every kind but `keep` is a change.
pub type Step = keep(Text) | replace(from: Text, to: Text) | insert(Text) | delete(Text)

pub fn Step.is_change(self) -> Bool { self is not :keep(_) }

pub fn distance(from: [Text], to: [Text]) -> Int {
  claim result == fewest(from, to)

  distances(from, to)[0][0]
}

// Where a step is taken. The gap before the first word of `from` is place 0, that word is place 1,
// and so on.
pub fn place(words_read: Int, is_insertion: Bool) -> Int {
  if is_insertion { 2 * words_read } else { 2 * words_read + 1 }
}

// Each kind of step, with how far it goes along each list. A tie goes to the earliest.
table Move | taken: Size | given: Size {
  keep     | 1           | 1
  delete   | 1           | 0
  insert   | 0           | 1
  replace  | 1           | 1
}

// All the ways from one list to the other that have the fewest changes. A way is at (i, j) when it
// has read i words of `from` and written j of `to`. `points` has each that a way goes on from, in
// order, and `left` has the changes that remain there.
pub type Ways {
  pub readonly from: List<Text>,
  pub readonly to: List<Text>,
  left: List<List<Int>>,
  points: List<(Size, Size)> = [],
}
  claim @left.size == @from.size + 1
  claim every i in 0..=@from.size { is_row(@left[i], @from[i..], @to) }

pub fn shortest_ways(from: [Text], to: [Text]) -> Ways {
  claim result.from == from and result.to == to

  var ways = Ways { from, to, left: distances(from, to) }
  var is_reached = List.filled(from.size + 1, List.filled(to.size + 1, false))
  is_reached[0][0] = true
  for i in 0..=from.size {
    for j in 0..=to.size {
      if not is_reached[i][j] or (i == from.size and j == to.size) { continue }
      ways.points.push((i, j))
      for move in Move.all {
        if ways.allows(move, i, j) { is_reached[i + move.taken][j + move.given] = true }
      }
    }
  }

  ways
}

// What each change weighs, by the word that it writes and then by its place. With a key for each
// change, the largest game's reveal would spend seconds on hashing.
pub type Weights = Map<Text, List<Int>>

// What a deletion writes. No word is empty.
const nothing: Text = ""

// A change's weight is the number of versions that have it in at least one of their ways. They all
// have to start from the same words.
pub fn weigh(versions: [Ways]) -> Weights {
  var weights = Weights()
  for ways in versions {
    for word, places in ways.changes() {
      edit totals = weights.get_or_insert(word, List.filled(places.size, 0))
      for at, is_possible in places {
        if is_possible { totals[at] += 1 }
      }
    }
  }

  weights
}

// For each word, the places where one of the ways has a change that writes it.
fn Ways.changes(self) -> Map<Text, List<Bool>> {
  var found = Map.of(@to + [nothing], word => (copy word, List.filled(2 * @from.size + 1, false)))
  for (i, j) in @points {
    for move in Move.all {
      if move is :keep or not @allows(move, i, j) { continue }
      edit places = found.get(@written(move, j)) else never
      places[place(i, move is :insert)] = true
    }
  }

  found
}

// The way whose changes weigh most in total. These ways have to be among those that were weighed.
pub fn Ways.heaviest(self, weights: Weights) -> List<Step> {
  claim reads(result) == @from and writes(result) == @to
  claim result.count(step => step.is_change()) == fewest(@from, @to)

  // The most that the rest of a way can weigh, from each point.
  var ahead = List.filled(@from.size + 1, List.filled(@to.size + 1, 0))
  for (i, j) in reverse @points { ahead[i][j] = @best_move(i, j, weights, ahead).1 }

  var found = List<Step>(), i: Size = 0, j: Size = 0
  while i < @from.size or j < @to.size {
    invariant i <= @from.size and j <= @to.size
    invariant reads(found) == @from[..i] and writes(found) == @to[..j]
    invariant found.count(step => step.is_change()) + fewest(@from[i..], @to[j..])
      == fewest(@from, @to)

    (move, _) = @best_move(i, j, weights, ahead)
    found.push(@step(move, i, j))
    (i, j) = (i + move.taken, j + move.given)
  }

  found
}

// How the heaviest way goes on from (i, j), and what the rest of it weighs.
fn Ways.best_move(self, i: Size, j: Size, weights: Weights, ahead: [List<Int>]) -> (Move, Int) {
  claim @allows(result.0, i, j)

  var best: (Move, Int)? = none
  for move in Move.all {
    invariant if best is some((chosen, _)) { @allows(chosen, i, j) }

    if not @allows(move, i, j) { continue }
    var total = ahead[i + move.taken][j + move.given]
    if move is not :keep {
      by_place = weights.get(@written(move, j)) else panic("these ways weren't weighed")
      total += by_place[place(i, move is :insert)]
    }

    if best is some((_, most)) and most >= total { continue }
    best = (move, total)
  }

  best else never
}

// Whether a shortest way from (i, j) begins with this move.
fn Ways.allows(self, move: Move, i: Size, j: Size) -> Bool {
  if i + move.taken > @from.size or j + move.given > @to.size { return false }
  saved = @left[i][j] - @left[i + move.taken][j + move.given]
  if move is :keep { saved == 0 and @from[i] == @to[j] } else { saved == 1 }
}

fn Ways.written(self, move: Move, j: Size) -> Str {
  if move is :delete { nothing } else { @to[j] }
}

fn Ways.step(self, move: Move, i: Size, j: Size) -> Step {
  match move {
    :keep => :keep(@from[i])
    :delete => :delete(@from[i])
    :insert => :insert(@to[j])
    :replace => :replace(@from[i], @to[j])
  }
}

// The distance from each tail of `from` to each tail of `to`.
fn distances(from: [Text], to: [Text]) -> List<List<Int>> {
  claim result.size == from.size + 1
  claim every i in 0..=from.size { is_row(result[i], from[i..], to) }

  var rows = List.filled(from.size + 1, List<Int>())
  rows[from.size] = List.filled_by(to.size + 1, j => to.size - j)
  for i in reverse 0..from.size {
    invariant every done in i + 1..=from.size { is_row(rows[done], from[done..], to) }

    rows[i] = row_above(rows[i + 1], from[i..], to)
  }

  rows
}

fn row_above(below: [Int], from: [Text], to: [Text]) -> List<Int> {
  proved require from.size > 0 and is_row(below, from[1..], to)
  claim is_row(result, from, to)

  var row = List.filled(to.size + 1, Int(from.size))
  for j in reverse 0..to.size {
    // Each distance comes from three that are already known: below, to the right, and diagonally.
    invariant every done in j + 1..=to.size { row[done] == fewest(from, to[done..]) }

    replacing = if from[0] == to[j] { 0 } else { 1 }
    row[j] = min(below[j + 1] + replacing, min(below[j], row[j + 1]) + 1)
  }

  row
}

spec fn is_row(row: [Int], from: [Text], to: [Text]) -> Bool {
  row.size == to.size + 1 and every j in 0..=to.size { row[j] == fewest(from, to[j..]) }
}
