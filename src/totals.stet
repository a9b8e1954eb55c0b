// Everyone's points over a game's rounds. They're worked out from the revealed trees, and not
// saved.
import calls
import server/backend { User }
import ../share/standings
import ../share/tree { Tree }
import ./access
import ./access { Player }
import ./account
import ./facts
import ./rounds { Schedule }
import ./state { State }

// `revealed` has the numbers of the rounds that count. The best row comes first.
pub data Totals { schedule: Schedule, revealed: List<Int>, rows: List<TotalsRow> }

// `points` has an item for each revealed round, which is none if they had no tree in it.
pub data TotalsRow {
  name: Text,
  is_you: Bool,
  points: List<Int?>,
  total: Int,
  won: Int,
  place: Int = 0,
}

export query of(user: User, db: State, code: Text) -> Totals {
  member = access.member(db, user, code)
  count = member.game.rounds.size
  if count == 1 {
    fail calls.invalid("There are no totals until round 2 has started.")
  }

  revealed = List
    .filled_by(count, i => i + 1)
    .filter(number => member.game.round(number)?.phase == :revealed)
  outcomes = revealed.map(number => outcome_of(db, access.player(db, user, code, number)))
  rows = access.seats(db, member).map(((id, _)) => {
    points = outcomes.map(outcome => outcome.points_of(id))
    TotalsRow {
      name: account.name_of(db, id),
      is_you: id == member.id,
      points,
      total: points.sum(it => it else 0),
      won: outcomes.count(outcome => outcome.is_won_by(id)),
    }
  })

  Totals { schedule: rounds.schedule_for(db, member), revealed, rows: ranked(rows) }
}

// A revealed round's true tree, everyone's tree with their id, and the trees that won.
data Outcome { truth: Tree, proposals: List<(Text, Tree)>, winners: List<Tree> }

fn outcome_of(db: State, asking: Player) -> Outcome {
  (some((answer, proposals)), some(lineup)) = (access.unseal(db, asking), access.lineup(db, asking))
    else panic("a revealed round has a lineup and an answer")
  trees = proposals.map(((_, tree)) => copy tree)
  Outcome {
    truth: answer.tree,
    proposals,
    winners: standings.winners(trees, answer.tree, lineup.texts),
  }
}

fn Outcome.points_of(self, id: Str) -> Int? {
  (_, tree) = try @proposals.first_where(((proposer_id, _)) => proposer_id == id)
  standings.right_parents(tree, @truth)
}

fn Outcome.is_won_by(self, id: Str) -> Bool {
  @proposals.any(((proposer_id, tree)) => proposer_id == id and @winners.has(tree))
}

// Gives each row its place, and puts the best first. Equals stay in the order that they came in.
fn ranked(rows: [TotalsRow]) -> List<TotalsRow> {
  placed = rows.map(row => TotalsRow {
    ..row,
    place: 1 + rows.count(other => (other.total, other.won) > (row.total, row.won)),
  })

  placed.sorted_by(row => row.place)
}
