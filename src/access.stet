// Who may see and do what. Queries and mutations get their rows from these functions, and don't
// test the user themselves.
import calls
import server/backend { User }
import server/private_rows { Private }
import ../share/tree { Tree }
import ./facts
import ./invariants
import ./state { Answer, Game, Lineup, Seat, State }

// A user who is in a game. Only this module can make one, so an export can't skip the check.
pub check Member {
  pub readonly code: Text,
  pub readonly id: Text,
  pub readonly game: Game,
  pub readonly seat: Seat,
}

pub fn Member.is_host(self) -> Bool { @id == @game.host_id }

// A stranger gets the same refusal whether or not the game exists.
pub fn member(db: State, user: User, code: Str) -> Member {
  (some(game), some(seat)) = (db.games.get(code), db.seats.get((code, user.id)))
    else fail calls.not_found("You aren't in that game, or its host has deleted it.")
  Member { code, id: user.id, game, seat }
}

pub fn host(db: State, user: User, code: Str) -> Member {
  asking = member(db, user, code)
  if not asking.is_host() { fail calls.forbidden("Only the host can do that.") }
  asking
}

// A member in the round that has this `number`, whether they set it or copy in it.
pub check Player {
  pub readonly code: Text,
  pub readonly number: Int,
  pub readonly id: Text,
  pub readonly game: Game,
  pub readonly seat: Seat,
}

pub fn Player.key(self) -> state.PlayerKey { (@code, @id) }

pub fn Player.is_setter(self) -> Bool { @id == @game.host_id }

pub fn player(db: State, user: User, code: Str, number: Int) -> Player {
  asking = member(db, user, code)
  if number != 1 { fail calls.not_found("That game has no such round.") }
  Player { code, number, id: user.id, game: asking.game, seat: asking.seat }
}

pub fn setter(db: State, user: User, code: Str, number: Int) -> Player {
  asking = player(db, user, code, number)
  if not asking.is_setter() { fail calls.forbidden("Only the round's setter can do that.") }
  asking
}

// The games that the user is in, with their codes.
pub fn games_of(db: State, user: User) -> List<(Text, Game)> {
  keys = db.seats.all_with_key(it => it.user, user.id).keys()
  db.games.get_all(keys.map(key => key.0))
}

// Anyone who has a game's code may know that it exists, and ask to join it.
pub fn game_with_code(db: State, code: Str) -> Game {
  db.games.get(code) else fail calls.not_found("No game has that code. Check it with your host.")
}

// Everyone in the player's game, including its host, by user id.
pub fn seats(db: State, asking: Player) -> List<(Text, Seat)> {
  claim every (id, seat) in result { db.seats.row((asking.code, id)) == seat }

  db.seats.all().under(asking.code).to_list().map((((_, id), seat)) => (copy id, seat))
}

// The ids of the players who have handed in a copy.
pub fn copyists(db: State, asking: Player) -> List<Text> {
  claim result.all_distinct(id => id)
  claim every id: Text {
    result.has(id) == (id != asking.game.host_id and db.versions.row((asking.code, id)) is not none)
  }

  keys = db.versions.all().under(asking.code).keys()
  authors = keys.map(key => key.1)
  prove every key in keys { key.0 == asking.code and db.versions.row(key) is not none }
  prove authors.all_distinct(id => id)
  prove every id: Text {
    if db.versions.row((asking.code, id)) is not none {
      any i in 0..keys.size { keys[i] == (asking.code, id) and authors[i] == id }
    }
  }

  authors.filter(id => id != asking.game.host_id)
}

// Returns none until the copying has ended.
pub fn lineup(db: State, asking: Player) -> Lineup? { db.lineups.get(asking.code) }

// Only the setter follows the players' turns. A player who knew who had handed in would know whose
// copies they might be reading.
pub fn may_see_turn(asking: Player, other_id: Str) -> Bool {
  asking.is_setter() and other_id != asking.id
}

// ## Private rows
// main.stet lists these as the only functions that may look inside one.

// The passage for the setter, and their copy for anyone else who has handed one in.
pub fn own_version(db: State, asking: Player) -> Text? {
  stored = try db.versions.get(asking.key())
  stored.read(private_rows.read_as(asking.code))
}

// The text that a player has been given to copy. This doesn't say whose it is.
pub fn exemplar(db: State, asking: Player, now: Moment) -> Text? {
  claim if result is not none { asking.seat.turn is :reading(until) and now < until }
  claim if asking.seat.turn is :reading(until) and now < until {
    result == facts.exemplar(db, asking.code, asking.id)
  }

  if asking.seat.turn.look_left(now) is none { return none }
  reader = private_rows.read_as(asking.code)
  stored_parent = try db.parents.get(asking.key())
  stored_text = try db.versions.get((asking.code, try stored_parent.read(reader)))
  stored_text.read(reader)
}

pub fn own_tree(db: State, asking: Player, lined_up: Lineup) -> Tree {
  stored = db.proposals.get(asking.key())
  stored?.read(private_rows.read_as(asking.code)) else Tree.blank(lined_up.texts.size)
}

// Lines up the original and then the copies of `copyist_ids`. The true tree is worked out here, so
// that it's only ever handed on sealed.
pub fn line_up(db: State, asking: Player, copyist_ids: [Text]) -> (Lineup, Private<Answer>) {
  require asking.is_setter() and asking.game.phase is :copying
  claim facts.opened(result.1, asking.code) is some(answer)
    and answer.author_ids == [asking.id] + copyist_ids
    and result.0.texts.size == answer.author_ids.size
    and every version in 0..answer.author_ids.size {
      invariants.is_as_saved(db, asking.code, result.0, answer, version)
    }

  reader = private_rows.read_as(asking.code)
  author_ids = [asking.id] + copyist_ids
  texts = author_ids.map(id => {
    stored = db.versions.get((asking.code, id))
    Text(stored?.read(reader) else panic("each author has a version"))
  })

  parents = author_ids.map(id => {
    stored = try db.parents.get((asking.code, id))
    author_ids.find(try stored.read(reader))
  })

  (Lineup { texts }, Private(asking.code, Answer { tree: Tree { parents }, author_ids }))
}

// The answer, and everyone's tree with their id. Nothing else looks inside an answer, or at
// another person's tree.
pub fn unseal(db: State, asking: Player) -> (Answer, List<(Text, Tree)>)? {
  claim (result is not none)
    == (asking.game.phase is :revealed and facts.answer(db, asking.code) is not none)
  claim if result is some((answer, proposals)) {
    facts.answer(db, asking.code) == answer and facts.are_proposals(db, asking.code, proposals)
  }

  if asking.game.phase is not :revealed { return none }
  reader = private_rows.read_as(asking.code)
  sealed = try db.answers.get(asking.code)
  stored = db.proposals.all().under(asking.code).to_list()
  proposals = stored.map((((_, id), row)) => {
    (copy id, copy row.read(reader) else panic("a game owns its rows"))
  })

  prove every (key, row) in stored { key.0 == asking.code and db.proposals.row(key) == row }

  prove every id: Text {
    if facts.tree_by(db, asking.code, id) is some(tree) {
      any i in 0..stored.size {
        stored[i].0 == (asking.code, id) and proposals[i] == (id, tree)
      }
    }
  }

  (try sealed.read(reader), proposals)
}
