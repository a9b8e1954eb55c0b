// Ending the copying, which lines up the versions without their names.
import calls
import random
import server/backend { After, Tx, User }
import ../share/limits
import ./access
import ./facts
import ./invariants
import ./state { State }

// `unfinished` is how many players the setter knew would be left out. Their screen may be out of
// date, so this refuses if there are more by now.
export mutation end_copying(
  _user: User,
  code: Text,
  round: Int,
  unfinished: Int,
) -> After<Ending, ()> {
  After(Ending { code, round, unfinished, seed: Random.below(Int.max_value()) })
}

pub data Ending { code: Text, round: Int, unfinished: Int, seed: Int }

pub Ending is backend.Change {
  fn save(self, user: User, edit db: State, edit _tx: Tx) {
    // Nobody waits for someone who has left, and a copy that they left behind still counts.
    claim if @unfinished >= 0
        and facts.is_setter_in(old db, @code, @round, user.id, :copying)
        and has_two_copies(old db, @code, @round, user.id)
        and every id: Text {
          if facts.is_member(old db, @code, id) {
            facts.part(old db, @code, @round, id)?.turn is some(:handed_in(_))
          }
        } {
      succeeds
    }

    setter = access.setter(db, user, @code, @round)
    if setter.phase() is not :copying { fail calls.invalid("The copying has already ended.") }

    var copyists = access.copyists(db, setter)
    if copyists.size < limits.min_copies {
      fail calls.invalid("Wait for two copies, or there'll be nothing to work out.")
    }

    if access.parts(db, setter).count(((_, part)) => part.turn is not :handed_in(_)) > @unfinished {
      fail calls.invalid("Someone else has just joined. Check who hasn't finished, and try again.")
    }

    var rng = random.new(@seed)
    rng.shuffle(edit copyists)
    (lineup, answer) = access.line_up(db, setter, copyists)
    db.lineups.insert(setter.round_key(), lineup)
    db.answers.insert(setter.round_key(), answer)
    db.games.put(@code, setter.member.game.with_phase(@round, :guessing))

    // The invariants' proof is unsteady if it has to find this for itself.
    prove invariants.lineup_is_valid(db, @code, @round)
  }
}

// ## What the claims mean

spec fn has_two_copies(db: State, code: Str, number: Int, setter_id: Str) -> Bool {
  any first: Text {
    any second: Text {
      first != second
        and first != setter_id
        and second != setter_id
        and db.versions.row((code, number, first)) is not none
        and db.versions.row((code, number, second)) is not none
    }
  }
}
