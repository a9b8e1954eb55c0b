// Proofs that someone who has left a game, or never joined it, can do nothing in it and is told
// nothing of it. The overview, the totals and the list of games claim that for themselves.
import calls
import server/backend { Tx, User }
import ./secrecy_of_calls { Call }
import ./state { State }

pub data Attempt { user: User, call: Call }

// The call gets the same refusal whether or not the game exists, and saves nothing.
fn Attempt.is_kept_out(self, edit db: State, edit tx: Tx, batch: Batch) -> ProofOnly<Bool> {
  (code, its_batch) = game_of(@call) else return proof_only(true)
  if its_batch != batch { return proof_only(true) }
  if db.seats.get((code, @user.id)) is some(seat) and not seat.has_left { return proof_only(true) }

  before = copy db
  reply = secrecy_of_calls.outcome(@call, @user, edit db, edit tx)
  refusal = calls.not_found("You aren't in that game, or its host has deleted it.")
  proof_only(reply is :refused(given) and identical(given, refusal) and identical(db, before))
}

// One proof can't follow all the calls, so each of these batches has its own below.
type Batch = copying | guessing | running

// The game that a call is only for the people of. Anyone with a code may open or accept it.
fn game_of(call: Call) -> (Text, Batch)? {
  match call {
    :mine | :host(_) | :open(_) | :accept(_) => none
    :look(code, _, _) | :put_away(code, _) | :hand_in(code, _, _) => (code, :copying)
    :end_copying(ending) => (ending.code, :copying)
    :choose_parent(code, _, _, _) | :finish(code, _) | :reveal_truth(code, _, _) =>
      (code, :guessing)
    :delete(code)
      | :leave(code)
      | :schedule(code)
      | :choose_setter(code, _, _)
      | :start(code, _, _, _)
      | :call_off(code, _) => (code, :running)
  }
}

pub fn of_copying(edit db: State, edit tx: Tx, attempt: Attempt) -> ProofOnly<Bool> fails nothing {
  claim result

  attempt.is_kept_out(edit db, edit tx, :copying)
}

pub fn of_guessing(edit db: State, edit tx: Tx, attempt: Attempt) -> ProofOnly<Bool> fails nothing {
  claim result

  attempt.is_kept_out(edit db, edit tx, :guessing)
}

pub fn of_running(edit db: State, edit tx: Tx, attempt: Attempt) -> ProofOnly<Bool> fails nothing {
  claim result

  attempt.is_kept_out(edit db, edit tx, :running)
}
