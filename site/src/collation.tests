const texts: List<Text> = [
  "The grey goose ate a map.",
  "The gray goose ate a big old map.",
  "The gray goose a map.",
  "the gray goose ate a big map",
]

// Writes a version's row with a word for each column, which is "_" if the column is empty.
fn drawn(collation: Collation, version: Int) -> Text {
  cells = collation.columns.map(column => match column[version] {
    none => Text("_")
    some(cell) => match cell.step {
      :keep(_) => copy cell.written
      :replace(_, _) => "~{cell.written}"
      :insert(_) => "+{cell.written}"
      :delete(_) => "-{cell.written}"
    }
  })

  cells.join(" ")
}

test "each version is lined up against the original" {
  collation = collate(texts, 0)
  expect drawn(collation, 0) == "The grey goose ate a _ _ map."
  expect drawn(collation, 1) == "The ~gray goose ate a +big +old map."
  expect drawn(collation, 2) == "The ~gray goose -ate a _ _ map."
  expect drawn(collation, 3) == "the ~gray goose ate a +big _ map"
}

test "any version can be the base" {
  collation = collate(texts, 2)
  expect drawn(collation, 0) == "The ~grey goose +ate a _ _ map."
  expect drawn(collation, 2) == "The gray goose _ a _ _ map."
}

test "a family has the mistakes that just its versions share" {
  expect collate(texts, 0).families == [
    Family { versions: [1, 2, 3], mistakes: [:replace("grey", "gray")] },
    Family { versions: [1, 3], mistakes: [:insert("big")] },
  ]
}

test "the same word at two different places isn't a shared mistake" {
  expect collate(["a b c", "x a b c", "a b c x"], 0).families.is_empty()
}

test "a change is named as its words were spelled" {
  expect changes(["The abbot's map of Flanders.", "the map, of “France”"], 0, 1)
    == [:delete("abbot's"), :replace("Flanders", "France")]
}

// ## Choosing among equally short ways

const goose = "the old grey goose ate maps"

fn marks(collation: Collation, version: Int) -> List<Step> {
  collation.row(version).map(cell => cell.step).filter(step => step.is_change())
}

test "a mistake is still shared if the word after it is then left out" {
  collation = collate([goose, "the old gray goose ate maps", "the old gray ate maps"], 0)
  expect marks(collation, 2) == [:replace("grey", "gray"), :delete("goose")]
  expect collation.families == [Family { versions: [1, 2], mistakes: [:replace("grey", "gray")] }]
}

test "a gap is still shared if the word before it is then replaced" {
  collation = collate(
    [
      "the abbot's grey goose ate maps",
      "the abbot's goose ate maps",
      "the bishop's goose ate maps",
    ],
    0,
  )

  expect marks(collation, 2) == [:replace("abbot's", "bishop's"), :delete("grey")]
  expect collation.families == [Family { versions: [1, 2], mistakes: [:delete("grey")] }]
}

test "a mistake is still shared if a word is then added after it" {
  collation = collate([goose, "the old gray goose ate maps", "the old gray fat goose ate maps"], 0)
  expect marks(collation, 2) == [:replace("grey", "gray"), :insert("fat")]
  expect collation.families == [Family { versions: [1, 2], mistakes: [:replace("grey", "gray")] }]
}

test "of two ways that weigh the same, the one that deletes first is marked" {
  collation = collate([goose, "the old gray ate maps", goose], 0)
  expect marks(collation, 1) == [:delete("grey"), :replace("goose", "gray")]
  expect collation.families.is_empty()
}

test "a change that three versions have outweighs one that two have" {
  collation = collate(
    [
      goose,
      "the old gray ate maps",
      "the old gray goose ate maps",
      "the old grey gray ate maps",
      "the old grey gray ate charts",
    ],
    0,
  )

  expect marks(collation, 1) == [:delete("grey"), :replace("goose", "gray")]
  expect collation.families
    == [Family { versions: [1, 3, 4], mistakes: [:replace("goose", "gray")] }]
}

type Vocabulary = the | grey | goose

test "a row spells its version, and marks the fewest changes" (versions: [List<Vocabulary>; 3]) {
  drawn_texts = versions.map(version => version.map(word => word.name).join(" "))
  collation = collate(drawn_texts, 0)
  for version, text in drawn_texts {
    row = collation.row(version)
    expect row.filter(cell => cell.step is not :delete(_)).map(cell => cell.written).join(" ")
      == text
    expect row.count(cell => cell.step.is_change())
      == edits.distance(words.keys_of(drawn_texts[0]), words.keys_of(text))
  }

  expect collation.lines(each(1, 20)).flat_map(line => line) == collation.columns
}

// ## A slow model, which tries every way

// Each step is with the number of the base's words that come before it.
type Way = List<(Int, Step)>

// A way that keeps a word comes before one that deletes, inserts or replaces, in that order.
fn every_way(base: [Text], version: [Text], before: Int = 0) -> List<Way> {
  var openings = List<(Step, Int, Int)>()
  has_both = not base.is_empty() and not version.is_empty()
  if has_both and base[0] == version[0] { openings.push((:keep(base[0]), 1, 1)) }
  if not base.is_empty() { openings.push((:delete(base[0]), 1, 0)) }
  if not version.is_empty() { openings.push((:insert(version[0]), 0, 1)) }
  if has_both and base[0] != version[0] { openings.push((:replace(base[0], version[0]), 1, 1)) }
  if openings.is_empty() { return [[]] }

  openings.flat_map(((step, taken, given)) => {
    every_way(base[taken..], version[given..], before + taken)
      .map(rest => [(before, copy step)] + rest)
  })
}

fn changes_in(way: Way) -> Way { way.filter(((_, step)) => step is not :keep(_)) }

fn shortest_ways(base: [Text], version: [Text]) -> List<Way> {
  ways = every_way(base, version)
  least = ways.map(way => changes_in(way).size).min()
  ways.filter(way => changes_in(way).size == least)
}

fn heaviest_ways(versions: [List<Text>], base: Int) -> List<Way> {
  choices = versions.map(version => shortest_ways(versions[base], version))
  choices.map(ways => {
    weights = ways.map(way => changes_in(way).sum(change => {
      choices.count(theirs => theirs.any(other => other.has(change)))
    }))

    copy ways[weights.find(weights.max() else never) else never]
  })
}

type ShortText = List<Vocabulary> where it.size <= 5

test "each version is marked in the heaviest of its shortest ways, from any base" (
  drawn_versions: [ShortText; 5],
) {
  versions = drawn_versions.map(version => version.map(word => Text(word.name)))
  drawn_texts = versions.map(version => version.join(" "))
  for base in 0..versions.size {
    (collation, ways) = (collate(drawn_texts, base), heaviest_ways(versions, base))
    for version, way in ways {
      row = collation.row(version)
      expect row.map(cell => cell.step) == way.map(((_, step)) => step)
      expect changes(drawn_texts, base, version) == changes_in(way).map(((_, step)) => step)
      for i, cell in row {
        if cell.step is :keep(_) { continue }
        expect cell.shared_by
          == List.filled_by(ways.size, other => Int(other)).filter(other => ways[other].has(way[i]))
      }
    }
  }
}
