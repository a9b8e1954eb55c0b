// The reveal: the true tree beside everyone's, and how the passage changed on its way down.
import icons { Icon }
import locale
import ../../src/results { Results }
import ./comparison { Comparison, Proposal, summary }
import ./descent { Descent }
import ./lineup_view { LineupCard }
import ./standings_table { StandingsTable }

pub view Reveal(results: Results) {
  var compared = results.entries.find_where(entry => entry.is_you) else 0
  live proposal = results.entries.get(@compared).map(entry => Proposal {
    heading: if entry.is_you { "Your tree" } else { "{entry.name}'s tree" },
    tree: entry.tree,
    marks: entry.marks,
  })

  <Winners results={results}/>
  <Comparison
    truth={results.truth}
    texts={results.texts}
    names={results.authors}
    proposal={@proposal}
  />
  if not results.entries.is_empty() {
    <StandingsTable
      results={results}
      compared={@compared}
      on.compare={
        @compared = value
        Window.scroll_into_view("proposed-tree")
      }
    />
  }
  <Descent truth={results.truth} texts={results.texts} names={results.authors}/>
  <LineupCard texts={results.texts}/>
}

view Winners(results: Results) {
  live winners = results.entries.filter(entry => entry.place == 1)

  <section class="card winners">
    <Icon name={icons.crown}/>
    if @winners.first() is some(first) {
      names = locale.list(@winners.map(entry => entry.name))
      <hgroup>
        <h2>
          if @winners.size == 1 { "{names} wins" } else { "{names} share the win" }
        </h2>
        <p>{summary(first.marks, results.truth)}</p>
      </hgroup>
    } else {
      <h2>"Nobody finished a tree"</h2>
    }
  </section>
}
