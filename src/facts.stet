// What's saved about a game, for claims to speak of. None of this runs, and none of it calls
// access.stet, whose answers are proved against it.
import server/private_rows
import server/private_rows { Private }
import ../share/tree { Tree }
import ./state { Answer, State }

pub spec fn text_by(db: State, code: Str, id: Str) -> Text? {
  opened(db.versions.row((code, id)), code)
}

// The id of the person whose version a player was given to copy.
pub spec fn parent_of(db: State, code: Str, id: Str) -> Text? {
  opened(db.parents.row((code, id)), code)
}

// The text that a player was given to copy.
pub spec fn exemplar(db: State, code: Str, id: Str) -> Text? {
  text_by(db, code, try parent_of(db, code, id))
}

pub spec fn answer(db: State, code: Str) -> Answer? { opened(db.answers.row(code), code) }

pub spec fn tree_by(db: State, code: Str, id: Str) -> Tree? {
  opened(db.proposals.row((code, id)), code)
}

// The parent that someone has chosen for each of `size` versions, if they've chosen one.
pub spec fn choices_by(db: State, code: Str, id: Str, size: Size) -> [Int?] {
  tree_by(db, code, id)?.parents else List.filled(size, none)
}

pub spec fn name(db: State, id: Str) -> Text { db.names.row(id) else "" }

// Whether `listed` has each tree that was proposed in the game once, with its proposer's id.
pub spec fn are_proposals(db: State, code: Str, listed: [(Text, Tree)]) -> Bool {
  listed.all_distinct(((id, _)) => id)
    and every (id, tree) in listed { tree_by(db, code, id) == tree }
    and every id: Text {
      if tree_by(db, code, id) is some(tree) { listed.has((id, tree)) }
    }
}

pub spec fn opened<T>(row: Private<T>?, code: Str) -> T? {
  (try row).read(private_rows.read_as(code))
}
