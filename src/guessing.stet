// Proposing a family tree, one parent at a time.
import calls
import server/backend { User }
import server/private_rows { Private }
import ../share/tree { Tree }
import ./access
import ./access { Player }
import ./state { Seat, State }

// A `parent` of none takes the copy off the tree again.
export mutation choose_parent(user: User, edit db: State, code: Text, version: Int, parent: Int?) {
  (player, tree) = guesser(db, user, code)
  if not (1 <= version < tree.size()) or not (0 <= (parent else 0) < tree.size()) {
    fail calls.invalid("Choose one of this game's copies, and another version as its parent.")
  }

  changed = tree.with_parent(version, parent)
    else fail calls.invalid("That would make a loop. A copy can't descend from itself.")
  if changed == tree { return }

  db.proposals.put(player.key(), Private(code, changed))
  db.seats.put(player.key(), Seat { ..player.seat, is_done: false })
}

// This only tells the others. A finished tree counts at the reveal either way.
export mutation finish(user: User, edit db: State, code: Text) {
  (player, tree) = guesser(db, user, code)
  if tree.unplaced() > 0 { fail calls.invalid("Choose a parent for every copy first.") }
  db.seats.put(player.key(), Seat { ..player.seat, is_done: true })
}

// Returns the player, and their tree so far.
fn guesser(db: State, user: User, code: Str) -> (Player, Tree) {
  player = access.player(db, user, code)
  lineup = access.lineup(db, player) else fail calls.invalid("The copying hasn't ended yet.")
  if player.game.phase is not :guessing {
    fail calls.invalid("The true tree has been revealed, so it's too late to change yours.")
  }

  (player, access.own_tree(db, player, lineup))
}
