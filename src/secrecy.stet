// Proofs that a game's overview keeps its secrets. Each function asks for the overview, changes a
// secret, and asks again. Nothing calls them, but `stet prove` shows that the two always agree.
import calls { CallError }
import error
import server/backend { Now, User }
import server/private_rows { Private }
import ../share/tree { Tree }
import ./facts
import ./overview
import ./overview { Overview }
import ./state { Answer, State }

// A refusal could give a secret away too.
type Outcome = shown(Overview) | refused(CallError) | failed(error.Error)

// Someone who asks for a game's overview.
pub data Asking { user: User, now: Now, code: Text }

fn Asking.outcome(self, db: State) -> Outcome {
  shown = overview.of(@user, db, @now, @code) catch failure {
    return match failure {
      CallError(refusal) => :refused(refusal)
      error.Error(other) => :failed(other)
    }
  }

  :shown(shown)
}

fn Asking.is_revealed(self, db: State) -> Bool { db.games.get(@code)?.phase == :revealed }

// Whether they're in the middle of their look, and the two states give them different words to
// read.
spec fn Asking.reads_other_words(self, before: State, after: State) -> Bool {
  before.seats.row((@code, @user.id))?.turn is some(:reading(until))
    and @now < until
    and facts.exemplar(before, @code, @user.id) != facts.exemplar(after, @code, @user.id)
}

// Until the reveal, nobody can tell what the true tree is, or whose each copy is.
pub fn hides_answer(edit db: State, asking: Asking, other: Private<Answer>) -> ProofOnly<Bool>
    fails nothing {
  claim result

  if asking.is_revealed(db) { return proof_only(true) }
  before = asking.outcome(db)
  db.answers.put(asking.code, other)
  after = asking.outcome(db)
  proof_only(identical(before, after))
}

// A player's parent makes no difference to anything but the words that they read during their look.
pub fn hides_parent(
  edit db: State,
  asking: Asking,
  player_id: Text,
  other: Private<Text>,
) -> ProofOnly<Bool> fails nothing {
  claim result or asking.reads_other_words(old db, db)

  if asking.is_revealed(db) { return proof_only(true) }
  before = asking.outcome(db)
  db.parents.put((asking.code, player_id), other)
  after = asking.outcome(db)
  proof_only(identical(before, after))
}

// Nobody reads another's version, except as their exemplar or in the lineup, where it has no name.
pub fn hides_version(
  edit db: State,
  asking: Asking,
  author_id: Text,
  other: Private<Text>,
) -> ProofOnly<Bool> fails nothing {
  claim result or asking.reads_other_words(old db, db)

  if asking.is_revealed(db) or author_id == asking.user.id { return proof_only(true) }
  before = asking.outcome(db)
  db.versions.put((asking.code, author_id), other)
  after = asking.outcome(db)
  proof_only(identical(before, after))
}

// Until the reveal, nobody can tell what anyone else has proposed.
pub fn hides_proposal(
  edit db: State,
  asking: Asking,
  player_id: Text,
  other: Private<Tree>,
) -> ProofOnly<Bool> fails nothing {
  claim result

  if asking.is_revealed(db) or player_id == asking.user.id { return proof_only(true) }
  before = asking.outcome(db)
  db.proposals.put((asking.code, player_id), other)
  after = asking.outcome(db)
  proof_only(identical(before, after))
}
