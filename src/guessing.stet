// Proposing a family tree, one parent at a time.
import calls
import server/backend { User }
import server/private_rows { Private }
import ../share/tree { Tree, may_have_parent }
import ./access
import ./access { Player }
import ./facts
import ./state { Part, State }

// A `parent` of none takes the copy off the tree again.
export mutation choose_parent(
  user: User,
  edit db: State,
  code: Text,
  round: Int,
  version: Int,
  parent: Int?,
) {
  claim succeeds == may_choose(old db, code, round, user.id, version, parent)
  claim if succeeds and db.lineups.row((code, round)) is some(lineup) {
    was = facts.choices_by(old db, code, round, user.id, lineup.texts.size)
    facts.choices_by(db, code, round, user.id, lineup.texts.size)
      == was.with_item_at(version, parent)
  }

  (player, tree) = guesser(db, user, code, round)
  if not (1 <= version < tree.size()) or not (0 <= (parent else 0) < tree.size()) {
    fail calls.invalid("Choose one of this game's copies, and another version as its parent.")
  }

  changed = tree.with_parent(version, parent)
    else fail calls.invalid("That would make a loop. A copy can't descend from itself.")
  if changed == tree { return }

  db.proposals.put(player.key(), Private(code, changed))
  player.save_part(edit db, Part { ..player.part(), is_done: false })
}

// This only tells the others. A finished tree counts at the reveal either way.
export mutation finish(user: User, edit db: State, code: Text, round: Int) {
  (player, tree) = guesser(db, user, code, round)
  if tree.unplaced() > 0 { fail calls.invalid("Choose a parent for every copy first.") }
  player.save_part(edit db, Part { ..player.part(), is_done: true })
}

// Returns the player, and their tree so far.
fn guesser(db: State, user: User, code: Str, round: Int) -> (Player, Tree) {
  player = access.player_to_act(access.member(db, user, code), round)
  lineup = access.lineup(db, player) else fail calls.invalid("The copying hasn't ended yet.")
  if player.phase() is not :guessing {
    fail calls.invalid("The true tree has been revealed, so it's too late to change yours.")
  }

  (player, access.own_tree(db, player, lineup))
}

// ## What the claims mean

// While the guessing lasts, anyone in the game may make any choice that doesn't close a loop.
spec fn may_choose(db: State, code: Str, number: Int, id: Str, version: Int, parent: Int?) -> Bool {
  lineup = db.lineups.row((code, number)) else return false
  facts.phase(db, code, number) == :guessing
    and facts.is_member(db, code, id)
    and version != 0
    and may_have_parent(facts.choices_by(db, code, number, id, lineup.texts.size), version, parent)
}
