// A proof that nothing done for one round changes another, in that game or any other. So a call
// that arrives late can't count in the round that's being played by then.
import server/backend { Tx, User }
import ../invariants
import ../state { State }
import ./game_calls { Call, outcome }

pub fn leaves_other_rounds(
  edit db: State,
  edit tx: Tx,
  user: User,
  call: Call,
  code: Text,
  number: Int,
) -> ProofOnly<Bool> fails nothing {
  claim result

  if is_for(call, code, number) { return proof_only(true) }
  before = copy db
  _ = outcome(call, user, edit db, edit tx)
  proof_only(invariants.is_same_round(before, db, code, number))
}

// Deleting a game is for all its rounds. Joining, leaving and choosing a setter change none.
fn is_for(call: Call, code: Str, number: Int) -> Bool {
  match call {
    :mine | :open(_) | :accept(_) | :leave(_) | :schedule(_) | :choose_setter(_, _, _) => false
    :delete(game) => game == code
    :host(new_game) => new_game.code == code and number == 1
    :end_copying(ending) => ending.code == code and ending.round == number
    :look(game, round, _)
      | :put_away(game, round)
      | :hand_in(game, round, _)
      | :choose_parent(game, round, _, _)
      | :finish(game, round)
      | :reveal_truth(game, round, _)
      | :start(game, round, _, _)
      | :call_off(game, round) => game == code and round == number
  }
}
