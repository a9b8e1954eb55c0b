// Joining a game by its code.
import calls
import server/backend { Tx, User }
import ../share/codes
import ../share/limits
import ./access
import ./account
import ./state { Seat, State }

pub data Invitation { code: Text, title: Text, host: Text, has_joined: Bool }

export query open(user: User, db: State, typed_code: Text) -> Invitation {
  code = codes.tidy(typed_code)
  game = access.game_with_code(db, code)
  Invitation {
    code,
    title: game.title,
    host: account.name_of(db, game.host_id),
    has_joined: db.has_member(code, user.id),
  }
}

// Returns the code as it's written in the game's address. Joining twice does no harm.
export mutation accept(user: User, edit db: State, edit tx: Tx, typed_code: Text) -> Text {
  code = codes.tidy(typed_code)
  game = access.game_with_code(db, code)
  if db.has_member(code, user.id) { return code }
  if not game.admits_people() { fail calls.invalid("That game is over.") }

  // The host has a seat too.
  if access.count_people(db, code) > limits.max_players {
    fail calls.invalid("That game is full. It has room for {limits.max_players} players.")
  }

  // Someone who left comes back to their parts in the rounds, but as the last to have joined.
  parts = db.seats.get((code, user.id))?.parts else Map()
  db.seats.put((code, user.id), Seat { joined: tx.now, parts })
  code
}
