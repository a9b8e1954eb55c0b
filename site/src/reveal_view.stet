// The reveal: the true tree beside everyone's, and how the passage changed on its way down.
import icons { Icon }
import locale
import ../../src/results { Entry, Results }
import ./descent { Descent }
import ./lineup_view { LineupCard }
import ./standings_table { StandingsTable }
import ./tree_drawing { TreeDrawing }

pub view Reveal(results: Results) {
  var compared = results.entries.find_where(entry => entry.is_you) else 0
  live copies = results.texts.size - 1

  <Winners entries={results.entries} copies={@copies}/>
  <div class="comparison">
    <section class="card stack" id="true-tree">
      <hgroup>
        <h2>"The true tree"</h2>
        <p>"Score {results.true_score}"</p>
      </hgroup>
      <TreeDrawing tree={results.truth} texts={results.texts} names={results.authors}/>
    </section>
    if results.entries.get(@compared) is some(entry) {
      <section class="card stack" id="proposed-tree">
        <hgroup>
          <h2>
            if entry.is_you { "Your tree" } else { "{entry.name}'s tree" }
          </h2>
          <p>{summary(entry, @copies)}</p>
        </hgroup>
        <TreeDrawing
          tree={entry.tree}
          texts={results.texts}
          names={results.authors}
          truth={results.truth}
        />
      </section>
    }
  </div>
  if not results.entries.is_empty() {
    <StandingsTable
      results={results}
      compared={@compared}
      on.compare={
        @compared = value
        Window.scroll_into_view("proposed-tree")
      }
    />
  }
  <Descent truth={results.truth} texts={results.texts} names={results.authors}/>
  <LineupCard texts={results.texts}/>
}

view Winners(entries: [Entry], copies: Int) {
  live winners = entries.filter(entry => entry.place == 1)

  <section class="card winners">
    <Icon name={icons.crown}/>
    if @winners.first() is some(first) {
      names = locale.list(@winners.map(entry => entry.name))
      <hgroup>
        <h2>
          if @winners.size == 1 { "{names} wins" } else { "{names} share the win" }
        </h2>
        <p>{summary(first, copies)}</p>
      </hgroup>
    } else {
      <h2>"Nobody finished a tree"</h2>
    }
  </section>
}

fn summary(entry: Entry, copies: Int) -> Text {
  score = if entry.marks.score is some(it) { "Score {it}" } else { "Unfinished" }
  "{score}, with {entry.marks.right} of {copies} parents right"
}
