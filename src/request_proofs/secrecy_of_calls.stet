// Proofs that the calls in game_calls.stet keep a game's secrets. Each makes a call in two states
// that differ only in one secret. The reply has to be the same, and so does all else that's saved.
import server/backend { Tx, User }
import server/private_rows { Private }
import ../../share/tree { Tree }
import ../state { Answer, PlayerKey, RoundKey, SeatKey, State }
import ./game_calls { Batch, Call, batch_of, outcome }

// A private row of any round, and something else that it might have held.
pub type Secret =
  | answer(RoundKey, Private<Answer>)
  | parent(PlayerKey, Private<Text>)
  | version(PlayerKey, Private<Text>)
  | proposal(PlayerKey, Private<Tree>)

pub data Trial { user: User, call: Call, secret: Secret }

fn Trial.keeps_secret(self, edit db: State, edit tx: Tx, batch: Batch) -> ProofOnly<Bool> {
  if batch_of(@call) != batch { return proof_only(true) }

  // Ending the copying is meant to tell, since it puts the versions in the lineup.
  if @secret is :version(_, _) and @call is :end_copying(_) { return proof_only(true) }
  if @secret is :proposal(key, _) and key.2 == @user.id { return proof_only(true) }

  var twin = copy db
  match @secret {
    :answer(key, other) => db.answers.put(key, other)
    :parent(key, other) => db.parents.put(key, other)
    :version(key, other) => db.versions.put(key, other)
    :proposal(key, other) => db.proposals.put(key, other)
  }

  first = outcome(@call, @user, edit db, edit tx)

  // allow(lost-edit): the twin is only there to be compared.
  second = outcome(@call, @user, edit twin, edit tx)
  proof_only(identical(first, second) and differ_only_in(db, twin, @secret))
}

// ## The proof for each batch
// A new batch needs one too.

pub fn hosting_keeps_secrets(edit db: State, edit tx: Tx, trial: Trial) -> ProofOnly<Bool>
    fails nothing {
  claim result

  trial.keeps_secret(edit db, edit tx, :hosting)
}

pub fn joining_keeps_secrets(edit db: State, edit tx: Tx, trial: Trial) -> ProofOnly<Bool>
    fails nothing {
  claim result

  trial.keeps_secret(edit db, edit tx, :joining)
}

pub fn looking_keeps_secrets(edit db: State, edit tx: Tx, trial: Trial) -> ProofOnly<Bool>
    fails nothing {
  claim result

  trial.keeps_secret(edit db, edit tx, :looking)
}

pub fn writing_keeps_secrets(edit db: State, edit tx: Tx, trial: Trial) -> ProofOnly<Bool>
    fails nothing {
  claim result

  trial.keeps_secret(edit db, edit tx, :writing)
}

pub fn lining_up_keeps_secrets(edit db: State, edit tx: Tx, trial: Trial) -> ProofOnly<Bool>
    fails nothing {
  claim result

  trial.keeps_secret(edit db, edit tx, :lining_up)
}

pub fn guessing_keeps_secrets(edit db: State, edit tx: Tx, trial: Trial) -> ProofOnly<Bool>
    fails nothing {
  claim result

  trial.keeps_secret(edit db, edit tx, :guessing)
}

pub fn scheduling_keeps_secrets(edit db: State, edit tx: Tx, trial: Trial) -> ProofOnly<Bool>
    fails nothing {
  claim result

  trial.keeps_secret(edit db, edit tx, :scheduling)
}

pub fn starting_keeps_secrets(edit db: State, edit tx: Tx, trial: Trial) -> ProofOnly<Bool>
    fails nothing {
  claim result

  trial.keeps_secret(edit db, edit tx, :starting)
}

// ## What the claims mean

// Whether the secret has been kept out of every other row, where it might be shown later. A parent
// may go into an answer, which is a secret too.
spec fn differ_only_in(db: State, twin: State, secret: Secret) -> Bool {
  // A new table won't compile until it's listed here.
  State { names, games, seats, versions, parents, lineups, answers, proposals } = db
  by_id = every key: Text {
    names.row(key) == twin.names.row(key) and identical(games.row(key), twin.games.row(key))
  }

  by_seat = every key: SeatKey { identical(seats.row(key), twin.seats.row(key)) }
  by_round = every key: RoundKey {
    lineups.row(key) == twin.lineups.row(key)
      and (answers.row(key) == twin.answers.row(key)
        or (secret is :answer(changed, _) and changed == key)
        or secret is :parent(_, _))
  }

  by_id and by_seat and by_round and every key: PlayerKey {
    (versions.row(key) == twin.versions.row(key)
        or (secret is :version(changed, _) and changed == key))
      and (parents.row(key) == twin.parents.row(key)
        or (secret is :parent(changed, _) and changed == key))
      and (proposals.row(key) == twin.proposals.row(key)
        or (secret is :proposal(changed, _) and changed == key))
  }
}
