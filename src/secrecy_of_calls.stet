// Proofs that the game's other calls keep its secrets too. Each makes a call in two states that
// differ only in one secret. The reply has to be the same, and so does all else that's saved.
import calls { CallError }
import error
import server/backend { Tx, User }
import server/private_rows { Private }
import ../share/tree { Tree }
import ./copying
import ./games { ListedGame, NewGame }
import ./guessing
import ./invitations { Invitation }
import ./lineup { Ending }
import ./results
import ./rounds { Schedule }
import ./state { Answer, CopyText, LookSeconds, Passage, PlayerKey, RoundKey, SeatKey, State }

// Every export that touches a game, apart from the overview and the totals, whose claims say what
// they show. Add a case for each new one.
pub type Call =
  | mine
  | host(NewGame)
  | delete(code: Text)
  | leave(code: Text)
  | open(typed_code: Text)
  | accept(typed_code: Text)
  | look(code: Text, round: Int, seed: Int)
  | put_away(code: Text, round: Int)
  | hand_in(code: Text, round: Int, text: CopyText)
  | end_copying(Ending)
  | choose_parent(code: Text, round: Int, version: Int, parent: Int?)
  | finish(code: Text, round: Int)
  | reveal_truth(code: Text, round: Int, unfinished: Int)
  | schedule(code: Text)
  | choose_setter(code: Text, round: Int, setter_id: Text?)
  | start(code: Text, round: Int, passage: Passage, look_seconds: LookSeconds)
  | call_off(code: Text, round: Int)

pub type Outcome =
  | done
  | code(Text)
  | games(List<ListedGame>)
  | invitation(Invitation)
  | schedule(Schedule)
  | refused(CallError)
  | failed(error.Error)

fn reply(call: Call, user: User, edit db: State, edit tx: Tx) -> Outcome {
  match call {
    :mine => return :games(games.mine(user, db))
    :host(new_game) => return :code(new_game.save(user, edit db, edit tx))
    :delete(code) => games.delete(user, edit db, code)
    :leave(code) => games.leave(user, edit db, code)
    :open(code) => return :invitation(invitations.open(user, db, code))
    :accept(code) => return :code(invitations.accept(user, edit db, edit tx, code))
    :look(code, round, seed) => copying.start_look(user, edit db, edit tx, code, round, seed)
    :put_away(code, round) => copying.put_away(user, edit db, edit tx, code, round)
    :hand_in(code, round, text) => copying.hand_in(user, edit db, edit tx, code, round, text)
    :end_copying(ending) => ending.save(user, edit db, edit tx)
    :choose_parent(code, round, version, parent) =>
      guessing.choose_parent(user, edit db, code, round, version, parent)
    :finish(code, round) => guessing.finish(user, edit db, code, round)
    :reveal_truth(code, round, unfinished) =>
      results.reveal_truth(user, edit db, code, round, unfinished)
    :schedule(code) => return :schedule(rounds.schedule(user, db, code))
    :choose_setter(code, round, setter_id) =>
      rounds.choose_setter(user, edit db, code, round, setter_id)
    :start(code, round, passage, look_seconds) =>
      rounds.start(user, edit db, edit tx, code, round, passage, look_seconds)
    :call_off(code, round) => rounds.call_off(user, edit db, code, round)
  }

  :done
}

pub fn outcome(call: Call, user: User, edit db: State, edit tx: Tx) -> Outcome {
  reply(call, user, edit db, edit tx) catch failure {
    match failure {
      CallError(refusal) => :refused(refusal)
      error.Error(other) => :failed(other)
    }
  }
}

// A private row of any round, and something else that it might have held.
pub type Secret =
  | answer(RoundKey, Private<Answer>)
  | parent(PlayerKey, Private<Text>)
  | version(PlayerKey, Private<Text>)
  | proposal(PlayerKey, Private<Tree>)

pub data Trial { user: User, call: Call, secret: Secret }

fn Trial.is_kept(self, edit db: State, edit tx: Tx, batch: Batch) -> ProofOnly<Bool> {
  if batch_of(@call) != batch { return proof_only(true) }

  // Ending the copying is meant to tell, since it puts the versions in the lineup.
  if @secret is :version(_, _) and @call is :end_copying(_) { return proof_only(true) }
  if @secret is :proposal(key, _) and key.2 == @user.id { return proof_only(true) }

  var twin = copy db
  match @secret {
    :answer(key, other) => db.answers.put(key, other)
    :parent(key, other) => db.parents.put(key, other)
    :version(key, other) => db.versions.put(key, other)
    :proposal(key, other) => db.proposals.put(key, other)
  }

  first = outcome(@call, @user, edit db, edit tx)

  // allow(lost-edit): the twin is only there to be compared.
  second = outcome(@call, @user, edit twin, edit tx)
  proof_only(identical(first, second) and differ_only_in(db, twin, @secret))
}

// One proof can't follow all the calls, so each of these batches has its own below.
type Batch = hosting | joining | looking | writing | lining_up | guessing | scheduling | starting

table batch_of(call: Call) -> Batch {
  :mine or :host(_) or :delete(_)      => :hosting
  :open(_) or :accept(_) or :leave(_)  => :joining
  :look(_, _, _)                       => :looking
  :put_away(_, _) or :hand_in(_, _, _) => :writing
  :end_copying(_)                      => :lining_up
  :choose_parent(_, _, _, _) or :finish(_, _) or :reveal_truth(_, _, _) => :guessing
  :schedule(_) or :choose_setter(_, _, _) or :call_off(_, _) => :scheduling
  :start(_, _, _, _)                   => :starting
}

pub fn in_hosting(edit db: State, edit tx: Tx, trial: Trial) -> ProofOnly<Bool> fails nothing {
  claim result

  trial.is_kept(edit db, edit tx, :hosting)
}

pub fn in_joining(edit db: State, edit tx: Tx, trial: Trial) -> ProofOnly<Bool> fails nothing {
  claim result

  trial.is_kept(edit db, edit tx, :joining)
}

pub fn in_looking(edit db: State, edit tx: Tx, trial: Trial) -> ProofOnly<Bool> fails nothing {
  claim result

  trial.is_kept(edit db, edit tx, :looking)
}

pub fn in_writing(edit db: State, edit tx: Tx, trial: Trial) -> ProofOnly<Bool> fails nothing {
  claim result

  trial.is_kept(edit db, edit tx, :writing)
}

pub fn in_lining_up(edit db: State, edit tx: Tx, trial: Trial) -> ProofOnly<Bool> fails nothing {
  claim result

  trial.is_kept(edit db, edit tx, :lining_up)
}

pub fn in_guessing(edit db: State, edit tx: Tx, trial: Trial) -> ProofOnly<Bool> fails nothing {
  claim result

  trial.is_kept(edit db, edit tx, :guessing)
}

pub fn in_scheduling(edit db: State, edit tx: Tx, trial: Trial) -> ProofOnly<Bool> fails nothing {
  claim result

  trial.is_kept(edit db, edit tx, :scheduling)
}

pub fn in_starting(edit db: State, edit tx: Tx, trial: Trial) -> ProofOnly<Bool> fails nothing {
  claim result

  trial.is_kept(edit db, edit tx, :starting)
}

// Whether the secret has been kept out of every other row, where it might be shown later. A parent
// may go into an answer, which is a secret too.
spec fn differ_only_in(db: State, twin: State, secret: Secret) -> Bool {
  // A new table won't compile until it's listed here.
  State { names, games, seats, versions, parents, lineups, answers, proposals } = db
  by_id = every key: Text {
    names.row(key) == twin.names.row(key) and identical(games.row(key), twin.games.row(key))
  }

  by_seat = every key: SeatKey { identical(seats.row(key), twin.seats.row(key)) }
  by_round = every key: RoundKey {
    lineups.row(key) == twin.lineups.row(key)
      and (answers.row(key) == twin.answers.row(key)
        or (secret is :answer(changed, _) and changed == key)
        or secret is :parent(_, _))
  }

  by_id and by_seat and by_round and every key: PlayerKey {
    (versions.row(key) == twin.versions.row(key)
        or (secret is :version(changed, _) and changed == key))
      and (parents.row(key) == twin.parents.row(key)
        or (secret is :parent(changed, _) and changed == key))
      and (proposals.row(key) == twin.proposals.row(key)
        or (secret is :proposal(changed, _) and changed == key))
  }
}
