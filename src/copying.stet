// A player's turn: one look at an exemplar, and then a copy from memory.
import calls
import random
import server/backend { Tx, User }
import server/private_rows { Private }
import ./access
import ./access { Player }
import ./facts
import ./invariants
import ./state { CopyText, Part, State }
import ./turns
import ./turns { Turn }

// Starts the clock. The exemplar isn't in the reply, which the server would keep for a repeat. The
// overview has it for as long as the look lasts.
//
// The page sends a transaction again after two seconds of silence. It would wait ten for a mutation
// that returns `After`, and that can be the whole look.
export mutation look(user: User, edit db: State, edit tx: Tx, code: Text, round: Int) {
  start_look(user, edit db, edit tx, code, round, Random.below(Int.max_value()))
}

// `seed` decides the parent.
pub fn start_look(user: User, edit db: State, edit tx: Tx, code: Str, round: Int, seed: Int) {
  claim if succeeds { may_look(old db, code, round, user.id) }
  claim if may_look(old db, code, round, user.id) and is_nobody_at_work(old db, code, round) {
    succeeds
  }

  player = copyist(db, user, code, round)
  if player.part().turn is not :not_started { fail calls.invalid("You've had your one look.") }

  parts = access.parts_in_relay(db, player)
  if turns.wait_for_desk(parts.map(((_, part)) => part.turn), tx.now) is not none {
    fail calls.invalid("Every desk is taken just now. One will be free soon.")
  }

  authors = authors_in_order(parts)
  var rng = random.new(seed)
  parent_id = authors[turns.draw_exemplar(authors.size, edit rng)]

  // So neither of the tests below ever panics.
  prove if invariants.is_valid(db) {
    not db.parents.has(player.key())
      and not db.versions.has(player.key())
      and db.versions.has((code, round, parent_id))
  }

  if db.parents.has(player.key()) or db.versions.has(player.key()) {
    panic("a turn that hasn't started has saved nothing")
  }

  if not db.versions.has((code, round, parent_id)) { panic("handing in saves a version") }
  db.parents.insert(player.key(), Private(code, parent_id))
  set_turn(edit db, player, :reading(tx.now + Duration.from_seconds(player.look_seconds())))

  // The rules' proofs need to be told that the saved parent reads back.
  prove facts.parent_of(db, code, round, user.id) == parent_id
}

// Ends the look for good. The page also calls this when the time is up, so it may come twice.
//
// It may also come after the round has been called off. `player_to_act` would refuse it then, and
// the page would report the failure of a call that it made by itself, so this uses `player`.
export mutation put_away(user: User, edit db: State, edit tx: Tx, code: Text, round: Int) {
  player = access.player(access.member(db, user, code), round)
  if player.phase() is :copying and player.part().turn is :reading(until) {
    set_turn(edit db, player, :writing(min(until, tx.now)))
  }
}

export mutation hand_in(
  user: User,
  edit db: State,
  edit tx: Tx,
  code: Text,
  round: Int,
  text: CopyText,
) {
  claim succeeds == may_hand_in(old db, code, round, user.id, old tx.now)
  claim if succeeds { facts.text_by(db, code, round, user.id) == text }

  player = copyist(db, user, code, round)
  match player.part().turn {
    :not_started => fail calls.invalid("Take your look before you write.")
    :reading(until) if tx.now < until => fail calls.invalid("Put the text away before you write.")
    :handed_in(_) => fail calls.invalid("You've already handed in your copy.")
    :reading(_) | :writing(_) => {}
  }

  // So neither the test nor the insert below ever panics.
  prove if invariants.is_valid(db) {
    db.parents.has(player.key()) and not db.versions.has(player.key())
  }

  if not db.parents.has(player.key()) { panic("a look saves the parent") }
  db.versions.insert(player.key(), Private<Text>(code, text))
  set_turn(edit db, player, :handed_in(tx.now))
}

fn copyist(db: State, user: User, code: Str, round: Int) -> Player {
  player = access.player_to_act(access.member(db, user, code), round)
  if player.is_setter() {
    fail calls.forbidden("You wrote the original, so you don't copy it.")
  }

  if player.phase() is not :copying { fail calls.invalid("The setter has ended the copying.") }
  player
}

fn set_turn(edit db: State, player: Player, turn: Turn) {
  player.save_part(edit db, Part { ..player.part(), turn })
}

// The ids of those who have handed in a version, starting with the setter.
fn authors_in_order(parts: [(Text, Part)]) -> List<Text> {
  claim every id in result {
    any (other, part) in parts { other == id and part.turn is :handed_in(_) }
  }

  finished = parts.filter_map(((id, part)) => {
    if part.turn is :handed_in(at) { some((at, copy id)) } else { none }
  })

  finished.sorted().map(((_, id)) => id)
}

// ## What the claims mean

spec fn may_look(db: State, code: Str, number: Int, id: Str) -> Bool {
  is_copyist(db, code, number, id) and facts.part(db, code, number, id)?.turn == :not_started
}

spec fn is_copyist(db: State, code: Str, number: Int, id: Str) -> Bool {
  round = facts.round(db, code, number) else return false
  facts.is_member(db, code, id) and round.phase is :copying and id != round.setter_id
}

// It makes no difference what someone who has left was doing.
spec fn is_nobody_at_work(db: State, code: Str, number: Int) -> Bool {
  every id: Text {
    if facts.is_member(db, code, id) {
      facts.part(db, code, number, id)?.turn is not some(:reading(_) | :writing(_))
    }
  }
}

// However late it is, a player whose look is over can hand in until the copying ends.
spec fn may_hand_in(db: State, code: Str, number: Int, id: Str, now: Moment) -> Bool {
  part = facts.part(db, code, number, id) else return false
  is_look_over = part.turn is :writing(_) or (part.turn is :reading(until) and until <= now)
  is_copyist(db, code, number, id) and is_look_over
}
