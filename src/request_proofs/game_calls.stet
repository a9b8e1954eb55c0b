// The requests about a game, as values, so that a proof can speak of any of them.
// secrecy_of_calls.stet, outsiders.stet and rounds_apart.stet cover just those that are here.
import calls { CallError }
import error
import server/backend { Tx, User }
import ../copying
import ../games { ListedGame, NewGame }
import ../guessing
import ../invitations { Invitation }
import ../lineup { Ending }
import ../results
import ../rounds { Schedule }
import ../state { CopyText, LookSeconds, Passage, State }

// Every export that touches a game, apart from the overview and the totals, whose claims say what
// they show. Add a case for each new one.
pub type Call =
  | mine
  | host(NewGame)
  | delete(code: Text)
  | leave(code: Text)
  | open(typed_code: Text)
  | accept(typed_code: Text)
  | look(code: Text, round: Int, seed: Int)
  | put_away(code: Text, round: Int)
  | hand_in(code: Text, round: Int, text: CopyText)
  | end_copying(Ending)
  | choose_parent(code: Text, round: Int, version: Int, parent: Int?)
  | finish(code: Text, round: Int)
  | reveal_truth(code: Text, round: Int, unfinished: Int)
  | schedule(code: Text)
  | choose_setter(code: Text, round: Int, setter_id: Text?)
  | start(code: Text, round: Int, passage: Passage, look_seconds: LookSeconds)
  | call_off(code: Text, round: Int)

pub type Outcome =
  | done
  | code(Text)
  | games(List<ListedGame>)
  | invitation(Invitation)
  | schedule(Schedule)
  | refused(CallError)
  | failed(error.Error)

fn reply(call: Call, user: User, edit db: State, edit tx: Tx) -> Outcome {
  match call {
    :mine => return :games(games.mine(user, db))
    :host(new_game) => return :code(new_game.save(user, edit db, edit tx))
    :delete(code) => games.delete(user, edit db, code)
    :leave(code) => games.leave(user, edit db, code)
    :open(code) => return :invitation(invitations.open(user, db, code))
    :accept(code) => return :code(invitations.accept(user, edit db, edit tx, code))
    :look(code, round, seed) => copying.start_look(user, edit db, edit tx, code, round, seed)
    :put_away(code, round) => copying.put_away(user, edit db, edit tx, code, round)
    :hand_in(code, round, text) => copying.hand_in(user, edit db, edit tx, code, round, text)
    :end_copying(ending) => ending.save(user, edit db, edit tx)
    :choose_parent(code, round, version, parent) =>
      guessing.choose_parent(user, edit db, code, round, version, parent)
    :finish(code, round) => guessing.finish(user, edit db, code, round)
    :reveal_truth(code, round, unfinished) =>
      results.reveal_truth(user, edit db, code, round, unfinished)
    :schedule(code) => return :schedule(rounds.schedule(user, db, code))
    :choose_setter(code, round, setter_id) =>
      rounds.choose_setter(user, edit db, code, round, setter_id)
    :start(code, round, passage, look_seconds) =>
      rounds.start(user, edit db, edit tx, code, round, passage, look_seconds)
    :call_off(code, round) => rounds.call_off(user, edit db, code, round)
  }

  :done
}

pub fn outcome(call: Call, user: User, edit db: State, edit tx: Tx) -> Outcome {
  reply(call, user, edit db, edit tx) catch failure {
    match failure {
      CallError(refusal) => :refused(refusal)
      error.Error(other) => :failed(other)
    }
  }
}

// One proof can't follow all the calls, so a rule may be proved for a batch at a time.
pub type Batch =
  | hosting
  | joining
  | looking
  | writing
  | lining_up
  | guessing
  | scheduling
  | starting

pub table batch_of(call: Call) -> Batch {
  :mine or :host(_) or :delete(_)      => :hosting
  :open(_) or :accept(_) or :leave(_)  => :joining
  :look(_, _, _)                       => :looking
  :put_away(_, _) or :hand_in(_, _, _) => :writing
  :end_copying(_)                      => :lining_up
  :choose_parent(_, _, _, _) or :finish(_, _) or :reveal_truth(_, _, _) => :guessing
  :schedule(_) or :choose_setter(_, _, _) or :call_off(_, _) => :scheduling
  :start(_, _, _, _)                   => :starting
}
