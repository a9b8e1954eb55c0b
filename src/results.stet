// The reveal, and what it shows.
import calls
import server/backend { User }
import ../share/standings { Marks }
import ../share/tree { Tree }
import ./access
import ./access { Player }
import ./account
import ./state { Game, Lineup, State }

// `authors` has a name for each of `texts`. The best entry comes first.
pub data Results {
  texts: List<Text>,
  authors: List<Text>,
  truth: Tree,
  true_score: Int,
  entries: List<Entry>,
}

pub data Entry { name: Text, is_you: Bool, tree: Tree, marks: Marks, place: Int? = none }

// `unfinished` is how many players the host knew weren't done, as in `lineup.end_copying`.
export mutation reveal_truth(user: User, edit db: State, code: Text, unfinished: Int) {
  host = access.host(db, user, code)
  match host.game.phase {
    :copying => fail calls.invalid("End the copying first.")
    :revealed => fail calls.invalid("The true tree has already been revealed.")
    :guessing => {}
  }

  if access.seats(db, host).count(((id, seat)) => id != host.id and not seat.is_done) > unfinished {
    fail calls.invalid("Someone else is at work on a tree now. Check who, and try again.")
  }

  db.games.put(code, Game { ..host.game, phase: :revealed })
}

// Returns none until the reveal.
pub fn of(db: State, asking: Player, lineup: Lineup) -> Results? {
  (answer, proposals) = try access.unseal(db, asking)
  var entries = proposals.map(((id, tree)) => Entry {
    name: account.name_of(db, id),
    is_you: id == asking.id,
    tree,
    marks: standings.mark(tree, answer.tree, lineup.texts),
  })

  everyone = entries.map(entry => entry.marks)
  for edit entry in entries { entry.place = standings.place(entry.marks, everyone) }
  entries.sort_by(
    entry => (entry.place is none, entry.place else 0, -entry.marks.right, entry.name[..])
  )

  Results {
    texts: lineup.texts,
    authors: answer.author_ids.map(id => account.name_of(db, id)),
    truth: answer.tree,
    true_score: answer.tree.score(lineup.texts),
    entries,
  }
}
