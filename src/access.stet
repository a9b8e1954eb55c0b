// Who may see and do what. Queries and mutations get their rows from these functions, and don't
// test the user themselves.
import calls
import server/backend { User }
import server/private_rows { Private }
import ../share/tree { Tree }
import ./facts
import ./invariants
import ./state { Answer, Game, Lineup, LookSeconds, Part, Phase, Round, Seat, SeatKey, State }

// A user who is in a game. Only this module can make one, so an export can't skip the check.
pub check Member {
  pub readonly code: Text,
  pub readonly id: Text,
  pub readonly game: Game,
  pub readonly seat: Seat,
}

pub fn Member.is_host(self) -> Bool { @id == @game.host_id }

pub fn Member.is_next_setter(self) -> Bool { @game.next_setter_id == @id }

// A stranger gets the same refusal whether or not the game exists, and so does one who has left.
pub fn member(db: State, user: User, code: Str) -> Member {
  match (db.games.get(code), db.seats.get((code, user.id))) {
    (some(game), some(seat)) if not seat.has_left => Member { code, id: user.id, game, seat }
    else => fail calls.not_found("You aren't in that game, or its host has deleted it.")
  }
}

pub fn host(db: State, user: User, code: Str) -> Member {
  asking = member(db, user, code)
  if not asking.is_host() { fail calls.forbidden("Only the host can do that.") }
  asking
}

// A member whom the game can do without.
pub fn leaver(db: State, user: User, code: Str) -> Member {
  asking = member(db, user, code)
  if asking.is_host() {
    fail calls.forbidden("You're the host, so you can't leave this game.")
  }

  round = asking.game.newest()
  if round.setter_id == asking.id and not round.phase.is_over() {
    number = asking.game.rounds.size
    fail calls.forbidden(
      "You set round {number}, so you can't leave until it's revealed or called off."
    )
  }

  asking
}

// A member in one of the game's rounds, whether they set it or copy in it. `round` is its number,
// as it is in a request.
pub check Player { pub readonly member: Member, pub readonly round: Int, saved_round: Round }

pub fn Player.key(self) -> state.PlayerKey { (@member.code, @round, @member.id) }

pub fn Player.round_key(self) -> state.RoundKey { (@member.code, @round) }

pub fn Player.phase(self) -> Phase { @saved_round.phase }

pub fn Player.look_seconds(self) -> LookSeconds { @saved_round.look_seconds }

pub fn Player.setter_id(self) -> Str { @saved_round.setter_id }

pub fn Player.is_setter(self) -> Bool { @member.id == @setter_id() }

pub fn Player.part(self) -> Part { @member.seat.part(@round) }

pub fn Player.save_part(self, edit db: State, part: Part) {
  db.seats.put((@member.code, @member.id), @member.seat.with_part(@round, part))
}

pub fn player(take asking: Member, round: Int) -> Player {
  saved_round = asking.game.round(round) else fail calls.not_found("That game has no such round.")
  Player { member: asking, round, saved_round }
}

// The same, but this tells someone who tries to play a called-off round why they can't.
pub fn player_to_act(take asking: Member, round: Int) -> Player {
  acting = player(asking, round)
  if acting.phase() is :called_off { fail calls.invalid("The host has called off round {round}.") }
  acting
}

pub fn setter(db: State, user: User, code: Str, round: Int) -> Player {
  asking = player_to_act(member(db, user, code), round)
  if not asking.is_setter() { fail calls.forbidden("Only the round's setter can do that.") }
  asking
}

// The games that the user is in, with their codes.
pub fn games_of(db: State, user: User) -> List<(Text, Game)> {
  claim if succeeds {
    every (code, _) in result { facts.is_member(db, code, user.id) }
  }

  keys = db.seats.all_with_key(it => it.user, user.id).keys()
  prove every key in keys { facts.is_member(db, key.0, user.id) }
  db.games.get_all(keys.map(key => key.0))
}

// Anyone who has a game's code may know that it exists, and ask to join it.
pub fn game_with_code(db: State, code: Str) -> Game {
  db.games.get(code) else fail calls.not_found("No game has that code. Check it with your host.")
}

// The seats of the people who are in a game now. Those who have left keep theirs too.
fn present_seats(db: State, code: Str) -> List<(SeatKey, Seat)> {
  db.seats.all().under(code).to_list().filter(((_, seat)) => not seat.has_left)
}

pub fn count_people(db: State, code: Str) -> Int { present_seats(db, code).size }

// The part of everyone in the game in the player's round, including its setter's, by user id.
pub fn parts(db: State, asking: Player) -> List<(Text, Part)> {
  claim every (id, part) in result {
    facts.is_member(db, asking.member.code, id)
      and facts.part(db, asking.member.code, asking.round, id) == part
  }

  rows = present_seats(db, asking.member.code)
  rows.map((((_, id), seat)) => (copy id, seat.part(asking.round)))
}

// The parts of those who handed in a version and have since left the game.
pub fn parts_left_behind(db: State, asking: Player) -> List<(Text, Part)> {
  claim every (id, part) in result {
    part.turn is :handed_in(_) and facts.part(db, asking.member.code, asking.round, id) == part
  }

  rows = db.seats.all().under(asking.member.code).to_list().filter(((_, seat)) => {
    seat.has_left and seat.part(asking.round).turn is :handed_in(_)
  })

  rows.map((((_, id), seat)) => (copy id, seat.part(asking.round)))
}

// The parts that decide the desks and the parents. Someone who has left keeps no desk, but their
// copy counts like any other.
pub fn parts_in_relay(db: State, asking: Player) -> List<(Text, Part)> {
  parts(db, asking) + parts_left_behind(db, asking)
}

// Everyone in the member's game, by user id, in the order that they joined.
pub fn seats(db: State, asking: Member) -> List<(Text, Seat)> {
  claim facts.are_members(db, asking.code, result.map(((id, _)) => id))

  present = present_seats(db, asking.code)
  prove present.all_distinct(((key, _)) => key.1)
  prove every id: Text {
    if facts.is_member(db, asking.code, id) {
      any (key, _) in present { key == (asking.code, id) }
    }
  }

  rows = present.sorted_by(((_, seat)) => seat.joined)
  prove rows.all_distinct(((key, _)) => key.1)
  listed = rows.map((((_, id), seat)) => (copy id, copy seat))
  spec ids = listed.map(((id, _)) => id)
  prove every (key, _) in rows { key.0 == asking.code and facts.is_member(db, key.0, key.1) }
  prove every id: Text {
    if facts.is_member(db, asking.code, id) {
      any i in 0..rows.size { rows[i].0 == (asking.code, id) and ids[i] == id }
    }
  }

  listed
}

// The ids of the players who have handed in a copy.
pub fn copyists(db: State, asking: Player) -> List<Text> {
  claim result.all_distinct(id => id)
  claim every id: Text {
    result.has(id)
      == (id != asking.setter_id()
        and db.versions.row((asking.member.code, asking.round, id)) is not none)
  }

  keys = db.versions.all().under(asking.round_key()).keys()
  authors = keys.map(key => key.2)
  prove every key in keys {
    key.0 == asking.member.code and key.1 == asking.round and db.versions.row(key) is not none
  }

  prove authors.all_distinct(id => id)
  prove every id: Text {
    if db.versions.row((asking.member.code, asking.round, id)) is not none {
      any i in 0..keys.size {
        keys[i] == (asking.member.code, asking.round, id) and authors[i] == id
      }
    }
  }

  authors.filter(id => id != asking.setter_id())
}

// Returns none until the copying has ended.
pub fn lineup(db: State, asking: Player) -> Lineup? { db.lineups.get(asking.round_key()) }

// Only the setter follows the players' turns. A player who knew who had handed in would know whose
// copies they might be reading.
pub fn may_see_turn(asking: Player, other_id: Str) -> Bool {
  asking.is_setter() and other_id != asking.member.id
}

// ## Private rows
// main.stet lists these as the only functions that may look inside one.

// The passage for the setter, and their copy for anyone else who has handed one in.
pub fn own_version(db: State, asking: Player) -> Text? {
  stored = try db.versions.get(asking.key())
  stored.read(private_rows.read_as(asking.member.code))
}

// The text that a player has been given to copy. This doesn't say whose it is.
pub fn exemplar(db: State, asking: Player, now: Moment) -> Text? {
  claim if result is not none { asking.part().turn is :reading(until) and now < until }
  claim if asking.part().turn is :reading(until) and now < until {
    result == facts.exemplar(db, asking.member.code, asking.round, asking.member.id)
  }

  if asking.part().turn.look_left(now) is none { return none }
  reader = private_rows.read_as(asking.member.code)
  stored_parent = try db.parents.get(asking.key())
  stored_text =
    try db.versions.get((asking.member.code, asking.round, try stored_parent.read(reader)))
  stored_text.read(reader)
}

pub fn own_tree(db: State, asking: Player, lined_up: Lineup) -> Tree {
  stored = db.proposals.get(asking.key())
  stored?.read(private_rows.read_as(asking.member.code)) else Tree.blank(lined_up.texts.size)
}

// Lines up the original and then the copies of `copyist_ids`. The true tree is worked out here, so
// that it's only ever handed on sealed.
pub fn line_up(db: State, asking: Player, copyist_ids: [Text]) -> (Lineup, Private<Answer>) {
  require asking.is_setter() and asking.phase() is :copying
  claim facts.opened(result.1, asking.member.code) is some(answer)
    and answer.author_ids == [asking.member.id] + copyist_ids
    and result.0.texts.size == answer.author_ids.size
    and every version in 0..answer.author_ids.size {
      invariants.is_as_saved(db, asking.member.code, asking.round, result.0, answer, version)
    }

  reader = private_rows.read_as(asking.member.code)
  author_ids = [asking.member.id] + copyist_ids
  texts = author_ids.map(id => {
    stored = db.versions.get((asking.member.code, asking.round, id))
    Text(stored?.read(reader) else panic("each author has a version"))
  })

  parents = author_ids.map(id => {
    stored = try db.parents.get((asking.member.code, asking.round, id))
    author_ids.find(try stored.read(reader))
  })

  (Lineup { texts }, Private(asking.member.code, Answer { tree: Tree { parents }, author_ids }))
}

// The answer, and everyone's tree with their id. Nothing else looks inside an answer, or at
// another person's tree.
pub fn unseal(db: State, asking: Player) -> (Answer, List<(Text, Tree)>)? {
  claim (result is not none)
    == (asking.phase() is :revealed
      and facts.answer(db, asking.member.code, asking.round) is not none)
  claim if result is some((answer, proposals)) {
    facts.answer(db, asking.member.code, asking.round) == answer
      and facts.are_proposals(db, asking.member.code, asking.round, proposals)
  }

  if asking.phase() is not :revealed { return none }
  reader = private_rows.read_as(asking.member.code)
  sealed = try db.answers.get(asking.round_key())
  stored = db.proposals.all().under(asking.round_key()).to_list()
  proposals = stored.map((((_, _, id), row)) => {
    (copy id, copy row.read(reader) else panic("a game owns its rows"))
  })

  prove every (key, row) in stored {
    key.0 == asking.member.code and key.1 == asking.round and db.proposals.row(key) == row
  }

  prove every id: Text {
    if facts.tree_by(db, asking.member.code, asking.round, id) is some(tree) {
      any i in 0..stored.size {
        stored[i].0 == (asking.member.code, asking.round, id) and proposals[i] == (id, tree)
      }
    }
  }

  (try sealed.read(reader), proposals)
}
