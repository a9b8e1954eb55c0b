// Lines up every version against one of them, the base, a word to a column.
import ../../share/edits { Step, Ways, Weights }
import ../../share/words { Word }

// A step from the base to a version. Two versions share a mistake if they take the same step at the
// same place.
data Reading { place: Int, step: Step }

// One word of a version. If it left the word out, `written` is the base's. The step has its words
// as they were spelled.
pub data Cell { written: Text, step: Step, shared_by: List<Int> = [] }

// The mistakes that are in just these versions, and in no others.
pub data Family { versions: List<Int>, mistakes: List<Step> }

// Each column has an item for each version, which is none where only others inserted a word. The
// largest family comes first.
pub data Collation { columns: List<List<Cell?>>, families: List<Family> }

pub fn collate(texts: [Text], base: Int) -> Collation {
  compared = compare(texts, base)
  rows = List.filled_by(texts.size, version => compared.row(version))
  sharers = sharers_of(rows)

  // Words that are inserted at one place go in columns one after another.
  var columns = Map<(Int, Int), List<Cell?>>()
  for version, row in rows {
    for i, (reading, cell) in row {
      earlier_here = row[..i].count(((other, _)) => other.place == reading.place)
      edit column =
        columns.get_or_insert((reading.place, earlier_here), List.filled(texts.size, none))
      column[version] = Cell { ..cell, shared_by: sharers.get(reading) else [] }
    }
  }

  in_order = columns.keys().sorted().filter_map(position => copy columns.get(position))
  Collation { columns: in_order, families: families_of(in_order) }
}

// One version's words, in order.
pub fn Collation.row(self, version: Int) -> List<Cell> {
  @columns.filter_map(column => copy column[version])
}

// The changes that the lineup marks in a version, when it's compared with `parent`.
pub fn changes(texts: [Text], parent: Int, version: Int) -> List<Step> {
  row = compare(texts, parent).row(version)
  row.map(((_, cell)) => cell.step).filter(step => step.is_change())
}

// Each version's words, and its shortest ways from the base. Which of those is marked depends on
// the other versions.
data Comparison { versions: List<List<Word>>, base: Int, ways: List<Ways>, weights: Weights }

fn compare(texts: [Text], base: Int) -> Comparison {
  versions = texts.map(words.words_of)
  keys = versions.map(version => version.map(word => word.key))
  ways = keys.map(version => edits.shortest_ways(keys[base], version))
  weights = edits.weigh(ways)
  Comparison { versions, base, ways, weights }
}

// Pairs each step from the base to a version with what to show for it.
fn Comparison.row(self, number: Int) -> List<(Reading, Cell)> {
  (base, version) = (@versions[@base], @versions[number])
  var row = List<(Reading, Cell)>(), from = 0, to = 0
  for step in @ways[number].heaviest(@weights) {
    cell = match step {
      :keep(_) => Cell { written: version[to].written, step: :keep(version[to].bare()) }
      :insert(_) => Cell { written: version[to].written, step: :insert(version[to].bare()) }
      :delete(_) => Cell { written: base[from].written, step: :delete(base[from].bare()) }
      :replace(_, _) => Cell {
        written: version[to].written,
        step: :replace(base[from].bare(), version[to].bare()),
      }
    }

    row.push((Reading { place: edits.place(from, step is :insert(_)), step }, cell))
    if step is not :insert(_) { from += 1 }
    if step is not :delete(_) { to += 1 }
  }

  row
}

// The versions that have each mistake.
fn sharers_of(rows: [List<(Reading, Cell)>]) -> Map<Reading, List<Int>> {
  var sharers = Map<Reading, List<Int>>()
  for version, row in rows {
    for (reading, _) in row {
      if not reading.step.is_change() { continue }
      edit versions = sharers.get_or_insert(reading, [])
      if not versions.has(version) { versions.push(version) }
    }
  }

  sharers
}

// Each mistake is listed as the first version that has it spelled it.
fn families_of(columns: [List<Cell?>]) -> List<Family> {
  var mistakes = Map<List<Int>, List<Step>>()
  for column in columns {
    for version, item in column {
      if item is some(cell) and cell.shared_by.size > 1 and cell.shared_by[0] == version {
        mistakes.get_or_insert(cell.shared_by, []).push(cell.step)
      }
    }
  }

  families = mistakes.map((versions, steps) => Family { versions, mistakes: steps })
  families.sorted_by(family => (-family.versions.size, -family.mistakes.size))
}

// Breaks the columns into lines of about `width` characters, as a score is broken into staves.
pub fn Collation.lines(self, width: Int) -> List<List<List<Cell?>>> {
  var lines = List<List<List<Cell?>>>(), line = List<List<Cell?>>(), used = 0
  for column in @columns {
    needed = (column.map(cell => cell?.written.char_count() else 0).max() else 0) + 2
    if used + needed > width and not line.is_empty() {
      lines.push(replace(edit line, []))
      used = 0
    }

    line.push(column)
    used += needed
  }

  lines + [line]
}
