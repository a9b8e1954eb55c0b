// Everyone's points over a game's rounds. They're worked out from the revealed trees, and not
// saved.
import calls
import server/backend { User }
import ../share/standings
import ../share/tree { Tree }
import ./access
import ./access { Member, Player }
import ./account
import ./facts
import ./rounds { Schedule }
import ./state { Game, State }

// `revealed` has the numbers of the rounds that count. The best row comes first.
pub data Totals { schedule: Schedule, revealed: List<Int>, rows: List<TotalsRow> }

// `points` has an item for each revealed round, which is none if they had no tree in it.
pub data TotalsRow {
  name: Text,
  is_you: Bool,
  points: List<Int?>,
  total: Int,
  won: Int,
  place: Int = 0,
}

export query of(user: User, db: State, code: Text) -> Totals {
  spec played = db.games.row(code)?.rounds.size else 0
  claim succeeds == (played > 1 and facts.is_member(db, code, user.id))

  // Each revealed round counts once, and no other does.
  claim if succeeds {
    result.revealed.all_distinct(number => number) and every number: Int {
      result.revealed.has(number) == (facts.phase(db, code, number) == :revealed)
    }
  }

  // There's a row for each person in the game, and no other.
  claim if succeeds { are_rows_of(result.rows, db, code, result.revealed, user.id) }
  claim if succeeds { are_placed(result.rows) }

  member = access.member(db, user, code)
  if member.game.rounds.size == 1 {
    fail calls.invalid("There are no totals until round 2 has started.")
  }

  revealed = revealed_in(member.game)
  outcomes = revealed.map(number => outcome_of(db, access.player(copy member, number)))
  ids = access.seats(db, member).map(((id, _)) => copy id)
  prove facts.are_members(db, code, ids)
  rows = ids.map(id => row_for(db, member, id, revealed, outcomes))
  prove figures(rows) == ids.map(id => figures_due(db, code, revealed, user.id, id))
  Totals { schedule: rounds.schedule_for(db, member), revealed, rows: ranked(rows) }
}

fn revealed_in(game: Game) -> List<Int> {
  claim result.all_distinct(number => number)
  claim every number: Int {
    result.has(number) == (game.round(number)?.phase == :revealed)
  }

  var numbers = List<Int>()
  for i, round in game.rounds {
    invariant numbers.all_distinct(number => number)
    invariant every number: Int {
      numbers.has(number) == (number <= i and game.round(number)?.phase == :revealed)
    }

    if round.phase is :revealed { numbers.push(i + 1) }
  }

  numbers
}

// A revealed round's true tree, everyone's tree with their id, and the trees that won.
data Outcome { truth: Tree, proposals: List<(Text, Tree)>, winners: List<Tree> }

fn outcome_of(db: State, asking: Player) -> Outcome {
  claim result.is_of(db, asking.member.code, asking.round)

  (some((answer, proposals)), some(lineup)) = (access.unseal(db, asking), access.lineup(db, asking))
    else panic("a revealed round has a lineup and an answer")
  trees = proposals.map(((_, tree)) => copy tree)
  winners = standings.winners(trees, answer.tree, lineup.texts)
  Outcome { truth: answer.tree, proposals, winners }
}

fn Outcome.points_of(self, id: Str) -> Int? {
  (_, tree) = try @proposals.first_where(((proposer_id, _)) => proposer_id == id)
  standings.right_parents(tree, @truth)
}

fn Outcome.is_won_by(self, id: Str) -> Bool {
  @proposals.any(((proposer_id, tree)) => proposer_id == id and @winners.has(tree))
}

fn row_for(db: State, asking: Member, id: Str, revealed: [Int], outcomes: [Outcome]) -> TotalsRow {
  proved require outcomes.size == revealed.size
    and every i in 0..revealed.size { outcomes[i].is_of(db, asking.code, revealed[i]) }
  claim result.figures() == figures_due(db, asking.code, revealed, asking.id, id)

  points = outcomes.map(outcome => outcome.points_of(id))
  wins = outcomes.map(outcome => outcome.is_won_by(id))
  prove points == revealed.map(number => points_in(db, asking.code, number, id))
  prove wins == revealed.map(number => has_won(db, asking.code, number, id))
  TotalsRow {
    name: account.name_of(db, id),
    is_you: id == asking.id,
    points,
    total: points.sum(it => it else 0),
    won: wins.count(it => it),
  }
}

// Gives each row its place, and puts the best first. Equals stay in the order that they came in.
fn ranked(rows: [TotalsRow]) -> List<TotalsRow> {
  claim is_permutation(figures(result), figures(rows))
  claim are_placed(result)

  placed = rows.map(row => TotalsRow {
    ..row,
    place: 1 + rows.count(other => (other.total, other.won) > (row.total, row.won)),
  })

  prove figures(placed) == figures(rows)
  placed.sorted_by(row => row.place)
}

// ## What the claims mean

spec fn points_in(db: State, code: Str, number: Int, id: Str) -> Int? {
  standings.right_in(
    try facts.tree_by(db, code, number, id),
    (try facts.answer(db, code, number)).tree,
  )
}

// Whether they finished a tree, and nobody finished a better one.
spec fn has_won(db: State, code: Str, number: Int, id: Str) -> Bool {
  (some(tree), some(answer), some(lineup)) = (
    facts.tree_by(db, code, number, id),
    facts.answer(db, code, number),
    db.lineups.row((code, number)),
  ) else return false
  tree.is_finished() and every other_id: Text {
    if facts.tree_by(db, code, number, other_id) is some(other) {
      not standings.is_better(other, tree, answer.tree, lineup.texts)
    }
  }
}

spec fn Outcome.is_of(self, db: State, code: Str, number: Int) -> Bool {
  facts.answer(db, code, number)?.tree == @truth
    and facts.are_proposals(db, code, number, @proposals)
    and every (id, tree) in @proposals { @winners.has(tree) == has_won(db, code, number, id) }
}

// All of a row but its place.
spec data Figures { name: Text, is_you: Bool, points: List<Int?>, total: Int, won: Int }

spec fn TotalsRow.figures(self) -> Figures {
  Figures { name: @name, is_you: @is_you, points: @points, total: @total, won: @won }
}

spec fn figures(rows: [TotalsRow]) -> [Figures] { rows.map(row => row.figures()) }

spec fn figures_due(db: State, code: Str, revealed: [Int], asker_id: Str, id: Str) -> Figures {
  points = revealed.map(number => points_in(db, code, number, id))
  wins = revealed.map(number => has_won(db, code, number, id))
  Figures {
    name: facts.name(db, id),
    is_you: id == asker_id,
    points,
    total: points.sum(it => it else 0),
    won: wins.count(it => it),
  }
}

spec fn are_rows_of(
  rows: [TotalsRow],
  db: State,
  code: Str,
  revealed: [Int],
  asker_id: Str,
) -> Bool {
  any ids: List<Text> {
    facts.are_members(db, code, ids)
      and is_permutation(
        figures(rows),
        ids.map(id => figures_due(db, code, revealed, asker_id, id)),
      )
  }
}

spec fn are_placed(rows: [TotalsRow]) -> Bool {
  every row in rows {
    row.place
      == 1 + rows.count(
        other => other.total > row.total or (other.total == row.total and other.won > row.won)
      )
  } and every i in 1..rows.size { rows[i - 1].place <= rows[i].place }
}
