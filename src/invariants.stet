// How the tables have to agree with one another. The functions test the rows that a change edits,
// and `is_valid` says what's then true of all the rows, for proofs to rest on.
import server/private_rows
import ./facts
import ./state { Answer, Lineup, PlayerKey, State }

pub fn turns_are_recorded(before: State, after: State) -> Bool {
  after.seats.all_changes(before.seats, (key, _, _) => is_recorded(after, key))
    and after.versions.all_changes(before.versions, (key, _, _) => is_recorded(after, key))
    and after.parents.all_changes(before.parents, (key, _, _) => is_recorded(after, key))
    and after.games.all_changes(before.games, (code, _, game) => {
      is_recorded(after, (code, game?.host_id else return true))
    })
}

fn is_recorded(db: State, key: PlayerKey) -> Bool {
  claim result == turn_is_valid(db, key.0, key.1)

  (code, id) = key
  (game, seat) = (db.games.get(code), db.seats.get(key))
  (version, parent) = (db.versions.get(key), db.parents.get(key))
  if seat is not none and game is none { return false }
  turn = seat?.turn else :not_started
  has_its_version = if turn is :handed_in(_) { version?.owner == code } else { version is none }
  if game?.host_id == id {
    return turn is :handed_in(_) and has_its_version and parent is none
  }

  if turn is :not_started { return has_its_version and parent is none }
  parent_id = parent?.read(private_rows.read_as(code)) else return false
  has_its_version and db.versions.has((code, parent_id))
}

pub fn lineups_are_true(before: State, after: State) -> Bool {
  // A start tests its rows as a change from nothing, and a proof can only follow that as a walk.
  if before.games.size() == 0 { return all_lineups_are_true(after) }
  after.games.all_changes(before.games, (code, _, _) => has_true_lineup(after, code))
    and after.lineups.all_changes(before.lineups, (code, _, _) => has_true_lineup(after, code))
    and after.answers.all_changes(before.answers, (code, _, _) => has_true_lineup(after, code))
}

fn all_lineups_are_true(db: State) -> Bool {
  claim result == every code: Text { lineup_is_valid(db, code) }

  codes = db.games.all().keys() + db.lineups.all().keys() + db.answers.all().keys()
  for done, code in codes {
    invariant every earlier in codes[..done] { lineup_is_valid(db, earlier) }

    if not has_true_lineup(db, code) { return false }
  }

  true
}

fn has_true_lineup(db: State, code: Str) -> Bool {
  claim result == lineup_is_valid(db, code)

  is_empty = not db.lineups.has(code) and not db.answers.has(code)
  game = db.games.get(code) else return is_empty
  if game.phase is :copying { return is_empty }

  reader = private_rows.read_as(code)
  (some(lineup), some(sealed)) = (db.lineups.get(code), db.answers.get(code)) else return false
  answer = sealed.read(reader) else return false
  ids = answer.author_ids
  if lineup.texts.size != ids.size or ids[0] != game.host_id { return false }
  for version, id in ids {
    invariant every done in 0..version { is_as_saved(db, code, lineup, answer, done) }
    invariant ids[..version].all_distinct(it => it)

    if ids[..version].has(id) { return false }
    if db.versions.get((code, id))?.read(reader) != lineup.texts[version] { return false }
    if version > 0 {
      parent = answer.tree.parent_of(version) else return false
      if db.parents.get((code, id))?.read(reader) != ids[parent] { return false }
    }
  }

  db.versions.all().under(code).keys().all(key => ids.has(key.1))
}

// ## What's then true

pub spec fn is_valid(db: State) -> Bool {
  every code: Text {
    lineup_is_valid(db, code) and every id: Text { turn_is_valid(db, code, id) }
  }
}

pub proof fn new_state_is_valid() { claim is_valid(State {}) }

// Someone has a version just when they've handed in, and a parent just when they've had a look.
pub spec fn turn_is_valid(db: State, code: Str, id: Str) -> Bool {
  key = (code, id)
  turn = db.seats.row(key)?.turn else :not_started
  is_host = db.games.row(code)?.host_id == id
  has_version = if turn is :handed_in(_) {
    facts.text_by(db, code, id) is not none
  } else {
    db.versions.row(key) is none
  }

  has_parent = if is_host or turn is :not_started {
    db.parents.row(key) is none
  } else {
    facts.parent_of(db, code, id) is some(parent_id)
      and db.versions.row((code, parent_id)) is not none
  }

  has_game = db.seats.row(key) is none or db.games.row(code) is not none
  has_version and has_parent and has_game and if is_host { turn is :handed_in(_) }
}

// Once the copying has ended, and not before, a game has a lineup of all its versions, each once.
pub spec fn lineup_is_valid(db: State, code: Str) -> Bool {
  game = db.games.row(code)
  if game is none or game?.phase == :copying {
    return db.lineups.row(code) is none and db.answers.row(code) is none
  }

  (some(lineup), some(answer)) = (db.lineups.row(code), facts.answer(db, code)) else return false
  ids = answer.author_ids
  ids.first() == game?.host_id
    and ids.all_distinct(id => id)
    and lineup.texts.size == ids.size
    and every version in 0..ids.size { is_as_saved(db, code, lineup, answer, version) }
    and every id: Text {
      if db.versions.row((code, id)) is not none { ids.has(id) }
    }
}

// Whether a version has the text that its author handed in, and the parent that they were given.
pub spec fn is_as_saved(
  db: State,
  code: Str,
  lineup: Lineup,
  answer: Answer,
  version: Int,
) -> Bool {
  (some(id), some(text)) =
    (answer.author_ids.get(version), lineup.texts.get(version)) else return false
  if facts.text_by(db, code, id) != text { return false }
  if version == 0 { return true }
  some(some(parent)) = answer.tree.parents.get(version) else return false
  answer.author_ids.get(parent) is some(parent_id) and facts.parent_of(db, code, id) == parent_id
}

// What a player was given to copy stays the same for as long as the game lasts.
pub spec fn keeps_exemplars(before: State, after: State) -> Bool {
  every code: Text {
    every id: Text {
      if after.games.row(code) is not none and facts.exemplar(before, code, id) is some(text) {
        facts.exemplar(after, code, id) == text
      }
    }
  }
}
