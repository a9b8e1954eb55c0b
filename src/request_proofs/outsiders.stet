// Proofs that someone who has left a game, or never joined it, can do nothing in it and is told
// nothing of it. The overview, the totals and the list of games claim that for themselves.
import calls
import server/backend { Tx, User }
import ../state { State }
import ./game_calls { Call, batch_of, outcome }

pub data Attempt { user: User, call: Call }

// The call gets the same refusal whether or not the game exists, and saves nothing.
fn Attempt.is_kept_out(self, edit db: State, edit tx: Tx) -> ProofOnly<Bool> {
  code = game_of(@call) else return proof_only(true)
  if db.seats.get((code, @user.id)) is some(seat) and not seat.has_left { return proof_only(true) }

  before = copy db
  reply = outcome(@call, @user, edit db, edit tx)
  refusal = calls.not_found("You aren't in that game, or its host has deleted it.")
  proof_only(reply is :refused(given) and identical(given, refusal) and identical(db, before))
}

// The game that a call is only for the people of. Anyone with a code may open or accept it.
fn game_of(call: Call) -> Text? {
  match call {
    :mine | :host(_) | :open(_) | :accept(_) => none
    :end_copying(ending) => ending.code
    :delete(code)
      | :leave(code)
      | :look(code, _, _)
      | :put_away(code, _)
      | :hand_in(code, _, _)
      | :choose_parent(code, _, _, _)
      | :finish(code, _)
      | :reveal_truth(code, _, _)
      | :schedule(code)
      | :choose_setter(code, _, _)
      | :start(code, _, _, _)
      | :call_off(code, _) => code
  }
}

// ## The proofs
// The last takes every batch that the others don't.

pub fn copying_refuses_outsiders(edit db: State, edit tx: Tx, attempt: Attempt) -> ProofOnly<Bool>
    fails nothing {
  claim result

  if batch_of(attempt.call) is not :looking | :writing | :lining_up { return proof_only(true) }
  attempt.is_kept_out(edit db, edit tx)
}

pub fn guessing_refuses_outsiders(edit db: State, edit tx: Tx, attempt: Attempt) -> ProofOnly<Bool>
    fails nothing {
  claim result

  if batch_of(attempt.call) is not :guessing { return proof_only(true) }
  attempt.is_kept_out(edit db, edit tx)
}

pub fn other_calls_refuse_outsiders(
  edit db: State,
  edit tx: Tx,
  attempt: Attempt,
) -> ProofOnly<Bool> fails nothing {
  claim result

  if batch_of(attempt.call) is :looking | :writing | :lining_up | :guessing {
    return proof_only(true)
  }

  attempt.is_kept_out(edit db, edit tx)
}
