// How the tables have to agree with one another. The functions test the rows that a change edits,
// and `is_valid` says what's then true of all the rows, for proofs to rest on.
import server/private_rows
import ../share/limits
import ./facts
import ./state { Answer, Lineup, Part, PlayerKey, RoundKey, Seat, SeatKey, State }

pub fn turns_are_recorded(before: State, after: State) -> Bool {
  // A start tests its rows as a change from nothing, and a proof can only follow that as a walk.
  if before.games.size() == 0 { return all_turns_are_recorded(after) }
  seats = after.seats.all_changes(before.seats, (key, old_seat, seat) => {
    (seat is none or after.games.has(key.0))
      and parts_are_recorded(after, key, old_seat)
      and parts_are_recorded(after, key, seat)
  })

  seats
    and after.games.all_changes(before.games, (code, _, _) => setters_are_recorded(after, code))
    and after.versions.all_changes(before.versions, (key, _, _) => is_recorded(after, key))
    and after.parents.all_changes(before.parents, (key, _, _) => is_recorded(after, key))
}

fn all_turns_are_recorded(db: State) -> Bool {
  claim if result {
    every code: Text {
      every number: Int {
        every id: Text { turn_is_valid(db, code, number, id) }
      }
    }
  }

  seats = db.seats.all()
    .to_list()
    .all(((key, seat)) => db.games.has(key.0) and parts_are_recorded(db, key, seat))
  setters = db.games.all().keys().all(code => setters_are_recorded(db, code))
  versions = db.versions.all().keys().all(key => is_recorded(db, key))
  parents = db.parents.all().keys().all(key => is_recorded(db, key))
  seats and setters and versions and parents
}

fn parts_are_recorded(db: State, key: SeatKey, seat: Seat?) -> Bool {
  claim result == every number: Int {
    if seat?.parts.has(number) == true { turn_is_valid(db, key.0, number, key.1) }
  }

  parts = seat?.parts else return true
  parts.all((number, _) => is_recorded(db, (key.0, number, key.1)))
}

fn setters_are_recorded(db: State, code: Str) -> Bool {
  claim result == every number: Int {
    if facts.round(db, code, number) is some(round) {
      turn_is_valid(db, code, number, round.setter_id)
    }
  }

  game = db.games.get(code) else return true
  for i, round in game.rounds {
    invariant every number in 1..=i {
      turn_is_valid(db, code, number, game.rounds[number - 1].setter_id)
    }

    prove facts.round(db, code, i + 1) == round
    if not is_recorded(db, (code, i + 1, round.setter_id)) { return false }
  }

  true
}

fn is_recorded(db: State, key: PlayerKey) -> Bool {
  claim result == turn_is_valid(db, key.0, key.1, key.2)

  (code, number, id) = key
  (game, seat) = (db.games.get(code), db.seats.get((code, id)))
  (version, parent) = (db.versions.get(key), db.parents.get(key))
  if seat is not none and game is none { return false }
  turn = seat?.part(number).turn else :not_started
  has_its_version = if turn is :handed_in(_) { version?.owner == code } else { version is none }
  if game?.round(number)?.setter_id == id {
    return turn is :handed_in(_) and has_its_version and parent is none
  }

  if turn is :not_started { return has_its_version and parent is none }
  if game?.round(number) is none { return false }
  parent_id = parent?.read(private_rows.read_as(code)) else return false
  has_its_version and db.versions.has((code, number, parent_id))
}

pub fn lineups_are_true(before: State, after: State) -> Bool {
  if before.games.size() == 0 { return all_lineups_are_true(after) }
  after.games.all_changes(before.games, (code, _, _) => has_true_lineups(after, code))
    and after.lineups.all_changes(before.lineups, (key, _, _) => has_true_lineup(after, key))
    and after.answers.all_changes(before.answers, (key, _, _) => has_true_lineup(after, key))
}

fn all_lineups_are_true(db: State) -> Bool {
  claim result == every code: Text {
    every number: Int { lineup_is_valid(db, code, number) }
  }

  db.games.all().keys().all(code => has_true_lineups(db, code))
    and db.lineups.all().keys().all(key => has_true_lineup(db, key))
    and db.answers.all().keys().all(key => has_true_lineup(db, key))
}

fn has_true_lineups(db: State, code: Str) -> Bool {
  claim result == every number in 1..=limits.max_rounds { lineup_is_valid(db, code, number) }

  for number in 1..=limits.max_rounds {
    invariant every earlier in 1..number { lineup_is_valid(db, code, earlier) }

    if not has_true_lineup(db, (code, number)) { return false }
  }

  true
}

fn has_true_lineup(db: State, key: RoundKey) -> Bool {
  claim result == lineup_is_valid(db, key.0, key.1)

  (code, number) = key
  is_empty = not db.lineups.has(key) and not db.answers.has(key)
  round = db.games.get(code)?.round(number) else return is_empty
  if round.phase is :copying { return is_empty }
  if round.phase is :called_off { return true }

  reader = private_rows.read_as(code)
  (some(lineup), some(sealed)) = (db.lineups.get(key), db.answers.get(key)) else return false
  answer = sealed.read(reader) else return false
  ids = answer.author_ids
  if lineup.texts.size != ids.size or ids[0] != round.setter_id { return false }
  for version, id in ids {
    invariant every done in 0..version { is_as_saved(db, code, number, lineup, answer, done) }
    invariant ids[..version].all_distinct(it => it)

    if ids[..version].has(id) { return false }
    if db.versions.get((code, number, id))?.read(reader) != lineup.texts[version] { return false }
    if version > 0 {
      parent = answer.tree.parent_of(version) else return false
      if db.parents.get((code, number, id))?.read(reader) != ids[parent] { return false }
    }
  }

  saved = db.versions.all().under(key).keys()
  prove every version in saved { db.versions.row((code, number, version.2)) is not none }
  saved.all(version => ids.has(version.2))
}

pub fn leaders_are_present(before: State, after: State) -> Bool {
  if before.games.size() == 0 { return all_leaders_are_present(after) }
  after.games.all_changes(before.games, (code, _, _) => has_leaders(after, code))
    and after.seats.all_changes(before.seats, ((code, _), _, _) => has_leaders(after, code))
}

fn all_leaders_are_present(db: State) -> Bool {
  claim result == every code: Text { leaders_are_valid(db, code) }

  db.games.all().keys().all(code => has_leaders(db, code))
}

fn has_leaders(db: State, code: Str) -> Bool {
  claim result == leaders_are_valid(db, code)

  game = db.games.get(code) else return true
  db.has_member(code, game.host_id)
    and (game.newest().phase.is_over() or db.has_member(code, game.newest().setter_id))
    and (game.next_setter_id is not some(id) or db.has_member(code, id))
}

// ## What's then true

pub spec fn is_valid(db: State) -> Bool {
  every code: Text {
    leaders_are_valid(db, code) and every number: Int {
      lineup_is_valid(db, code, number) and every id: Text { turn_is_valid(db, code, number, id) }
    }
  }
}

pub proof fn new_state_is_valid() { claim is_valid(State {}) }

// A game has its host, and the setter of a round that's being set or played.
spec fn leaders_are_valid(db: State, code: Str) -> Bool {
  game = db.games.row(code) else return true
  newest = game.rounds[game.rounds.size - 1]
  facts.is_member(db, code, game.host_id)
    and (newest.phase is :revealed | :called_off or facts.is_member(db, code, newest.setter_id))
    and if game.next_setter_id is some(id) { facts.is_member(db, code, id) }
}

// Someone has a version just when they've handed in, and a parent just when they've had a look.
pub spec fn turn_is_valid(db: State, code: Str, number: Int, id: Str) -> Bool {
  key = (code, number, id)
  turn = facts.part(db, code, number, id)?.turn else :not_started
  round = facts.round(db, code, number)
  is_setter = round?.setter_id == id
  has_version = if turn is :handed_in(_) {
    facts.text_by(db, code, number, id) is not none
  } else {
    db.versions.row(key) is none
  }

  has_parent = if is_setter or turn is :not_started {
    db.parents.row(key) is none
  } else {
    facts.parent_of(db, code, number, id) is some(parent_id)
      and db.versions.row((code, number, parent_id)) is not none
  }

  has_game = db.seats.row((code, id)) is none or db.games.row(code) is not none
  has_round = turn is :not_started or round is not none
  has_version and has_parent and has_game and has_round and if is_setter { turn is :handed_in(_) }
}

// Once the copying has ended, and not before, a round has a lineup of all its versions, each once.
// One that was called off may have one or not, and nothing reads it.
pub spec fn lineup_is_valid(db: State, code: Str, number: Int) -> Bool {
  key = (code, number)
  round = facts.round(db, code, number)
  if round?.phase == :called_off { return true }
  if round is none or round?.phase == :copying {
    return db.lineups.row(key) is none and db.answers.row(key) is none
  }

  (some(lineup), some(answer)) =
    (db.lineups.row(key), facts.answer(db, code, number)) else return false
  ids = answer.author_ids
  ids.first() == round?.setter_id
    and ids.all_distinct(id => id)
    and lineup.texts.size == ids.size
    and every version in 0..ids.size { is_as_saved(db, code, number, lineup, answer, version) }
    and every id: Text {
      if db.versions.row((code, number, id)) is not none { ids.has(id) }
    }
}

// Whether a version has the text that its author handed in, and the parent that they were given.
pub spec fn is_as_saved(
  db: State,
  code: Str,
  number: Int,
  lineup: Lineup,
  answer: Answer,
  version: Int,
) -> Bool {
  (some(id), some(text)) =
    (answer.author_ids.get(version), lineup.texts.get(version)) else return false
  if facts.text_by(db, code, number, id) != text { return false }
  if version == 0 { return true }
  some(some(parent)) = answer.tree.parents.get(version) else return false
  answer.author_ids.get(parent) is some(parent_id)
    and facts.parent_of(db, code, number, id) == parent_id
}

// What a player was given to copy stays the same for as long as the game lasts.
pub spec fn keeps_exemplars(before: State, after: State) -> Bool {
  every code: Text {
    every number: Int {
      every id: Text {
        if after.games.row(code) is not none
            and facts.exemplar(before, code, number, id) is some(text) {
          facts.exemplar(after, code, number, id) == text
        }
      }
    }
  }
}

// A round that's revealed or called off stays the same for as long as the game lasts.
pub spec fn keeps_finished_rounds(before: State, after: State) -> Bool {
  every code: Text {
    every number: Int {
      if after.games.row(code) is not none
          and facts.phase(before, code, number) is some(:revealed | :called_off) {
        is_same_round(before, after, code, number)
      }
    }
  }
}

// Someone who has joined in between has done nothing in it.
pub spec fn is_same_round(before: State, after: State, code: Str, number: Int) -> Bool {
  // A new table won't compile until it's listed here.
  State { names: _, games: _, seats: _, versions, parents, lineups, answers, proposals } = after
  facts.round(after, code, number) == facts.round(before, code, number)
    and lineups.row((code, number)) == before.lineups.row((code, number))
    and answers.row((code, number)) == before.answers.row((code, number))
    and every id: Text {
      key = (code, number, id)
      (facts.part(after, code, number, id) else Part {})
          == (facts.part(before, code, number, id) else Part {})
        and versions.row(key) == before.versions.row(key)
        and parents.row(key) == before.parents.row(key)
        and proposals.row(key) == before.proposals.row(key)
    }
}
