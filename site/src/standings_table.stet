// Everyone's place, and their score beside the true tree's.
import fields
import extra/data_table
import ../../src/results { Results }

// `key` is the entry's position in the results.
pub data Row { key: Int, place: Int?, name: Text, right: Int, score: Int?, difference: Int? }

pub Row is fields.Fields

pub view StandingsTable(results: Results, compared: Int, on.compare: Size) {
  live columns = [
    data_table.column("name", "Player"),
    data_table.column("place", "Place"),
    data_table.column("right", "Parents right"),
    data_table.column("score", "Score"),
    data_table.column("difference", "Against the true score"),
    data_table.actions_column("Tree", width: 110),
  ]
  live table = data_table.table(rows_of(results), row => "{row.key}", @columns, is_paged: false)

  <section class="card stack standings">
    <h2>"Standings"</h2>
    <data_table.Table table={@table} label="Standings">
      view cell(row, field) {
        match field {
          "right" => "{row.right} of {results.texts.size - 1}"
          "score" if row.score is none => "Unfinished"
          "difference" => "{in_words(row.difference)}"
          "actions" => <button
            class="small"
            aria-label="Compare {row.name}'s tree"
            aria-pressed={row.key == compared}
            on.click={on.compare(row.key)}
          >
            "Compare"
          </button>
          else => "{@table.cell_text(row, field)}"
        }
      }
    </data_table.Table>
    if results.entries.any(
      entry => entry.marks.score is some(score) and score < results.true_score
    ) {
      <p class="muted">
        "A tree can score lower than the truth, as when two copyists made the same slip or one undid another's."
      </p>
    }
  </section>
}

fn rows_of(results: Results) -> List<Row> {
  List.filled_by(results.entries.size, key => {
    entry = results.entries[key]
    Row {
      key,
      place: entry.place,
      name: entry.name,
      right: entry.marks.right,
      score: entry.marks.score,
      difference: entry.marks.score.map(score => score - results.true_score),
    }
  })
}

fn in_words(difference: Int?) -> Text {
  match difference {
    none => ""
    some(0) => "The same"
    some(more) if more > 0 => "{more} more"
    some(fewer) => "{-fewer} fewer"
  }
}
