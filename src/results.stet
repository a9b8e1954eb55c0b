// The reveal, and what it shows.
import calls
import server/backend { User }
import ../share/standings { Marks }
import ../share/tree { Tree }
import ./access
import ./access { Player }
import ./account
import ./facts
import ./invariants
import ./state { Lineup, State }

// `authors` has a name for each of `texts`. The best entry comes first.
pub data Results {
  texts: List<Text>,
  authors: List<Text>,
  truth: Tree,
  true_score: Int,
  entries: List<Entry>,
}

pub data Entry { name: Text, is_you: Bool, tree: Tree, marks: Marks, place: Int? = none }

// `unfinished` is how many players the setter knew weren't done, as in `lineup.end_copying`.
export mutation reveal_truth(user: User, edit db: State, code: Text, round: Int, unfinished: Int) {
  // Nobody waits for someone who has left.
  claim if unfinished >= 0
      and facts.is_setter_in(old db, code, round, user.id, :guessing)
      and every id: Text {
        if id != user.id and facts.is_member(old db, code, id) {
          facts.part(old db, code, round, id)?.is_done == true
        }
      } {
    succeeds
  }

  setter = access.setter(db, user, code, round)
  if setter.phase() is :copying { fail calls.invalid("End the copying first.") }
  if setter.phase().is_over() {
    fail calls.invalid("The true tree has already been revealed.")
  }

  if access.parts(db, setter).count(((id, part)) => id != setter.member.id and not part.is_done)
      > unfinished {
    fail calls.invalid("Someone else is at work on a tree now. Check who, and try again.")
  }

  db.games.put(code, setter.member.game.with_phase(round, :revealed))
}

// Returns none until the reveal.
pub fn of(db: State, asking: Player, lineup: Lineup) -> Results? {
  claim (result is not none)
    == (asking.phase() is :revealed
      and facts.answer(db, asking.member.code, asking.round) is not none)
  claim if result is some(shown) {
    shown.texts == lineup.texts and shown.has_answer(db, asking.member.code, asking.round)
  }

  claim if result is some(shown) {
    shown.has_proposals(db, asking.member.code, asking.round, asking.member.id)
  }

  claim if result is some(shown) { shown.is_marked_right() }

  (answer, proposals) = try access.unseal(db, asking)
  entries = ranked(proposals.map(((id, tree)) => Entry {
    name: account.name_of(db, id),
    is_you: id == asking.member.id,
    tree,
    marks: standings.mark(tree, answer.tree, lineup.texts),
  }))

  prove is_permutation(
    whose_trees(entries),
    proposals.map(((id, tree)) => (facts.name(db, id), id == asking.member.id, tree)),
  )
  Results {
    texts: lineup.texts,
    authors: answer.author_ids.map(id => account.name_of(db, id)),
    truth: answer.tree,
    true_score: answer.tree.score(lineup.texts),
    entries,
  }
}

// Gives each entry its place, and puts the best first.
fn ranked(unplaced: [Entry]) -> List<Entry> {
  claim is_permutation(whose_trees(result), whose_trees(unplaced))
  claim every entry in result {
    any before in unplaced { entry.tree == before.tree and entry.marks == before.marks }
  }

  claim are_placed(result) and are_in_order(result)

  everyone = unplaced.map(entry => entry.marks)
  placed = unplaced.map(entry => Entry { ..entry, place: standings.place(entry.marks, everyone) })
  prove placed.map(entry => entry.marks) == everyone
  prove whose_trees(placed) == whose_trees(unplaced)
  sorted = placed.sorted_by(
    entry => (entry.place is none, entry.place else 0, -entry.marks.right, entry.name[..])
  )

  sorted
}

// ## What the claims mean

pub spec fn Results.has_answer(self, db: State, code: Str, number: Int) -> Bool {
  facts.answer(db, code, number) is some(answer)
    and @truth == answer.tree
    and @authors == answer.author_ids.map(id => facts.name(db, id))
}

// Whether the copy by `id`, if they wrote one, is shown with the text that they were given as its
// parent.
pub spec fn Results.has_link_of(self, db: State, code: Str, number: Int, id: Str) -> Bool {
  if (facts.text_by(db, code, number, id), facts.exemplar(db, code, number, id))
      is (some(written), some(given)) {
    return any version in 0..@texts.size { @has_link(version, facts.name(db, id), given, written) }
  }

  true
}

pub proof fn reveals_every_link(db: State, code: Str, number: Int, shown: Results) {
  claim if invariants.is_valid(db)
      and facts.phase(db, code, number) == :revealed
      and db.lineups.row((code, number))?.texts == shown.texts
      and shown.has_answer(db, code, number) {
    every id: Text { shown.has_link_of(db, code, number, id) }
  }

  prove if invariants.is_valid(db) {
    invariants.lineup_is_valid(db, code, number)
      and every id: Text { invariants.turn_is_valid(db, code, number, id) }
  }
}

// Whether a version is shown as `author`'s copy `written`, with the text `given` as its parent.
pub spec fn Results.has_link(self, version: Int, author: Str, given: Str, written: Str) -> Bool {
  @authors.get(version) == author
    and @texts.get(version) == written
    and @truth.parents.get(version) is some(some(parent))
    and @texts.get(parent) == given
}

// There's an entry for each saved tree, under its proposer's name, and no other.
pub spec fn Results.has_proposals(self, db: State, code: Str, number: Int, asker_id: Str) -> Bool {
  any saved: List<(Text, Tree)> {
    facts.are_proposals(db, code, number, saved)
      and is_permutation(
        whose_trees(@entries),
        saved.map(((id, tree)) => (facts.name(db, id), id == asker_id, tree)),
      )
  }
}

spec fn whose_trees(entries: [Entry]) -> [(Text, Bool, Tree)] {
  entries.map(entry => (entry.name, entry.is_you, entry.tree))
}

pub spec fn Results.is_marked_right(self) -> Bool {
  @true_score == @truth.fewest_changes(@texts)
    and are_placed(@entries)
    and are_in_order(@entries)
    and every entry in @entries { entry.marks.are_for(entry.tree, @truth, @texts) }
}

spec fn are_placed(entries: [Entry]) -> Bool {
  everyone = entries.map(entry => entry.marks)
  every entry in entries { standings.is_place_of(entry.place, entry.marks, everyone) }
}

spec fn are_in_order(entries: [Entry]) -> Bool {
  every i in 1..entries.size {
    if entries[i].place is some(place) { entries[i - 1].place is some(ahead) and ahead <= place }
  }
}
