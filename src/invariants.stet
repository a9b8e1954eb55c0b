// How the tables have to agree with one another. The functions test the rows that a change edits,
// and `is_valid` says what's then true of all the rows, for proofs to rest on.
import server/private_rows
import ./facts
import ./state { PlayerKey, State }

pub fn turns_are_recorded(before: State, after: State) -> Bool {
  after.seats.all_changes(before.seats, (key, _, _) => is_recorded(after, key))
    and after.versions.all_changes(before.versions, (key, _, _) => is_recorded(after, key))
    and after.parents.all_changes(before.parents, (key, _, _) => is_recorded(after, key))
    and after.games.all_changes(before.games, (code, _, game) => {
      is_recorded(after, (code, game?.host_id else return true))
    })
}

fn is_recorded(db: State, key: PlayerKey) -> Bool {
  claim result == turn_is_valid(db, key.0, key.1)

  (code, id) = key
  (game, seat) = (db.games.get(code), db.seats.get(key))
  (version, parent) = (db.versions.get(key), db.parents.get(key))
  if seat is not none and game is none { return false }
  turn = seat?.turn else :not_started
  has_its_version = if turn is :handed_in(_) { version?.owner == code } else { version is none }
  if game?.host_id == id {
    return turn is :handed_in(_) and has_its_version and parent is none
  }

  if turn is :not_started { return has_its_version and parent is none }
  parent_id = parent?.read(private_rows.read_as(code)) else return false
  has_its_version and db.versions.has((code, parent_id))
}

// ## What's then true

pub spec fn is_valid(db: State) -> Bool {
  every code: Text {
    every id: Text { turn_is_valid(db, code, id) }
  }
}

pub proof fn new_state_is_valid() { claim is_valid(State {}) }

// Someone has a version just when they've handed in, and a parent just when they've had a look.
pub spec fn turn_is_valid(db: State, code: Str, id: Str) -> Bool {
  key = (code, id)
  turn = db.seats.row(key)?.turn else :not_started
  is_host = db.games.row(code)?.host_id == id
  has_version = if turn is :handed_in(_) {
    facts.text_by(db, code, id) is not none
  } else {
    db.versions.row(key) is none
  }

  has_parent = if is_host or turn is :not_started {
    db.parents.row(key) is none
  } else {
    facts.parent_of(db, code, id) is some(parent_id)
      and db.versions.row((code, parent_id)) is not none
  }

  has_game = db.seats.row(key) is none or db.games.row(code) is not none
  has_version and has_parent and has_game and if is_host { turn is :handed_in(_) }
}
