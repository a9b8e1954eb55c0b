// Everyone's points over a game's rounds. They're worked out from the revealed trees, and not
// saved.
import calls
import server/backend { User }
import ../share/standings
import ./access
import ./access { Player }
import ./account
import ./facts
import ./rounds { Schedule }
import ./state { State }

// `revealed` has the numbers of the rounds that count. The best row comes first.
pub data Totals { schedule: Schedule, revealed: List<Int>, rows: List<TotalsRow> }

// `points` has an item for each revealed round, which is none if they had no tree in it.
pub data TotalsRow {
  name: Text,
  is_you: Bool,
  points: List<Int?>,
  total: Int,
  won: Int,
  place: Int = 0,
}

export query of(user: User, db: State, code: Text) -> Totals {
  member = access.member(db, user, code)
  count = member.game.rounds.size
  if count == 1 {
    fail calls.invalid("There are no totals until round 2 has started.")
  }

  var revealed = List<Int>(), outcomes = List<List<Outcome>>()
  for number in 1..=count {
    found = outcomes_of(db, access.player(db, user, code, number)) else continue
    revealed.push(number)
    outcomes.push(found)
  }

  rows = access.seats(db, member).map(((id, _)) => {
    own = outcomes.map(round => round.first_where(outcome => outcome.id == id).map(it => copy it))
    points = own.map(outcome => outcome?.points)
    TotalsRow {
      name: account.name_of(db, id),
      is_you: id == member.id,
      points,
      total: points.sum(it => it else 0),
      won: own.count(outcome => outcome?.has_won == true),
    }
  })

  Totals { schedule: rounds.schedule_for(db, member), revealed, rows: ranked(rows) }
}

// How one person's tree did in one round.
data Outcome { id: Text, points: Int, has_won: Bool }

// Returns none unless the round has been revealed.
fn outcomes_of(db: State, asking: Player) -> List<Outcome>? {
  (answer, proposals) = try access.unseal(db, asking)
  lineup = try access.lineup(db, asking)
  have_won = standings.winners(proposals.map(((_, tree)) => copy tree), answer.tree, lineup.texts)
  List.filled_by(proposals.size, i => Outcome {
    id: proposals[i].0,
    points: standings.right_parents(proposals[i].1, answer.tree),
    has_won: have_won[i],
  })
}

// Gives each row its place, and puts the best first. Equals stay in the order that they came in.
fn ranked(rows: [TotalsRow]) -> List<TotalsRow> {
  placed = rows.map(row => TotalsRow {
    ..row,
    place: 1 + rows.count(other => (other.total, other.won) > (row.total, row.won)),
  })

  placed.sorted_by(row => row.place)
}
