// A player's turn: one look at an exemplar, and then a copy from memory.
import calls
import random
import server/backend { After, Tx, User }
import server/private_rows { Private }
import ./access
import ./access { Player }
import ./state { CopyText, Seat, State }
import ./turns
import ./turns { Turn }

// Starts the clock. The exemplar isn't in the reply, which the server would keep for a repeat. The
// overview has it for as long as the look lasts.
export mutation look(_user: User, code: Text) -> After<Look, ()> {
  After(Look { code, seed: Random.below(Int.max_value()) })
}

data Look { code: Text, seed: Int }

Look is backend.Change {
  fn save(self, user: User, edit db: State, edit tx: Tx) {
    player = copyist(db, user, @code)
    if player.seat.turn is not :not_started { fail calls.invalid("You've had your one look.") }

    seats = access.seats(db, player)
    if turns.wait_for_desk(seats.map(((_, seat)) => seat.turn), tx.now) is not none {
      fail calls.invalid("Every desk is taken just now. One will be free soon.")
    }

    authors = authors_in_order(seats)
    var rng = random.new(@seed)
    parent_id = authors[turns.draw_exemplar(authors.size, edit rng)]
    if db.parents.has(player.key()) or db.versions.has(player.key()) {
      panic("a turn that hasn't started has saved nothing")
    }

    if not db.versions.has((player.code, parent_id)) { panic("handing in saves a version") }
    db.parents.insert(player.key(), Private(player.code, parent_id))
    set_turn(edit db, player, :reading(tx.now + Duration.from_seconds(player.game.look_seconds)))
  }
}

// Ends the look for good. The page also calls this when the time is up, so it may come twice.
export mutation put_away(user: User, edit db: State, edit tx: Tx, code: Text) {
  player = access.player(db, user, code)
  if player.game.phase is :copying and player.seat.turn is :reading(until) {
    set_turn(edit db, player, :writing(min(until, tx.now)))
  }
}

export mutation hand_in(user: User, edit db: State, edit tx: Tx, code: Text, text: CopyText) {
  player = copyist(db, user, code)
  match player.seat.turn {
    :not_started => fail calls.invalid("Take your look before you write.")
    :reading(until) if tx.now < until => fail calls.invalid("Put the text away before you write.")
    :handed_in(_) => fail calls.invalid("You've already handed in your copy.")
    :reading(_) | :writing(_) => {}
  }

  if not db.parents.has(player.key()) { panic("a look saves the parent") }
  db.versions.insert(player.key(), Private<Text>(code, text))
  set_turn(edit db, player, :handed_in(tx.now))
}

fn copyist(db: State, user: User, code: Str) -> Player {
  player = access.player(db, user, code)
  if player.is_host() {
    fail calls.forbidden("You wrote the original, so you don't copy it.")
  }

  if player.game.phase is not :copying { fail calls.invalid("The host has ended the copying.") }
  player
}

fn set_turn(edit db: State, player: Player, turn: Turn) {
  db.seats.put(player.key(), Seat { ..player.seat, turn })
}

// The ids of those who have handed in a version, starting with the host.
fn authors_in_order(seats: [(Text, Seat)]) -> List<Text> {
  finished = seats.filter_map(((id, seat)) => {
    if seat.turn is :handed_in(at) { some((at, copy id)) } else { none }
  })

  finished.sorted().map(((_, id)) => id)
}
