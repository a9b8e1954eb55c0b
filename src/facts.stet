// What's saved about a game, for claims to speak of. None of this runs, and none of it calls
// access.stet, whose answers are proved against it.
import server/private_rows
import server/private_rows { Private }
import ../share/tree { Tree }
import ./state { Answer, Part, Phase, Round, State }

pub spec fn round(db: State, code: Str, number: Int) -> Round? {
  game = try db.games.row(code)
  if 1 <= number <= game.rounds.size { game.rounds[number - 1] } else { none }
}

pub spec fn phase(db: State, code: Str, number: Int) -> Phase? { round(db, code, number)?.phase }

// Whether they've joined the game, and haven't left since.
pub spec fn is_member(db: State, code: Str, id: Str) -> Bool {
  db.seats.row((code, id)) is some(seat) and not seat.has_left
}

pub spec fn is_setter_in(db: State, code: Str, number: Int, id: Str, during: Phase) -> Bool {
  is_member(db, code, id)
    and round(db, code, number)?.setter_id == id
    and phase(db, code, number) == during
}

// Returns none for someone who has never joined the game.
pub spec fn part(db: State, code: Str, number: Int, id: Str) -> Part? {
  (try db.seats.row((code, id))).parts.get(number) else Part {}
}

pub spec fn text_by(db: State, code: Str, number: Int, id: Str) -> Text? {
  opened(db.versions.row((code, number, id)), code)
}

// The id of the person whose version a player was given to copy.
pub spec fn parent_of(db: State, code: Str, number: Int, id: Str) -> Text? {
  opened(db.parents.row((code, number, id)), code)
}

// The text that a player was given to copy.
pub spec fn exemplar(db: State, code: Str, number: Int, id: Str) -> Text? {
  text_by(db, code, number, try parent_of(db, code, number, id))
}

pub spec fn answer(db: State, code: Str, number: Int) -> Answer? {
  opened(db.answers.row((code, number)), code)
}

pub spec fn tree_by(db: State, code: Str, number: Int, id: Str) -> Tree? {
  opened(db.proposals.row((code, number, id)), code)
}

// The parent that someone has chosen for each of `size` versions, if they've chosen one.
pub spec fn choices_by(db: State, code: Str, number: Int, id: Str, size: Size) -> [Int?] {
  tree_by(db, code, number, id)?.parents else List.filled(size, none)
}

pub spec fn name(db: State, id: Str) -> Text { db.names.row(id) else "" }

// Whether `ids` has each person in the game once.
pub spec fn are_members(db: State, code: Str, ids: [Text]) -> Bool {
  ids.all_distinct(id => id) and every id: Text { ids.has(id) == is_member(db, code, id) }
}

// Whether `listed` has each tree that was proposed in the round once, with its proposer's id.
pub spec fn are_proposals(db: State, code: Str, number: Int, listed: [(Text, Tree)]) -> Bool {
  listed.all_distinct(((id, _)) => id)
    and every (id, tree) in listed { tree_by(db, code, number, id) == tree }
    and every id: Text {
      if tree_by(db, code, number, id) is some(tree) { listed.has((id, tree)) }
    }
}

pub spec fn opened<T>(row: Private<T>?, code: Str) -> T? {
  (try row).read(private_rows.read_as(code))
}
