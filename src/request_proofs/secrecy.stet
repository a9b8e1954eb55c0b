// Proofs that a round's overview keeps its secrets. Each function asks for the overview, changes a
// secret, and asks again. Nothing calls them, but `stet prove` shows that the two always agree.
import calls { CallError }
import error
import server/backend { Now, User }
import server/private_rows { Private }
import ../../share/tree { Tree }
import ../facts
import ../overview
import ../overview { Overview }
import ../state { Answer, PlayerKey, RoundKey, State }

// A refusal could give a secret away too.
type Outcome = shown(Overview) | refused(CallError) | failed(error.Error)

// Someone who asks for a round's overview, or the newest one's.
pub data Asking { user: User, now: Now, code: Text, round: Int? }

fn Asking.outcome(self, db: State) -> Outcome {
  shown = overview.of(@user, db, @now, @code, @round) catch failure {
    return match failure {
      CallError(refusal) => :refused(refusal)
      error.Error(other) => :failed(other)
    }
  }

  :shown(shown)
}

// These proofs cover a round that isn't revealed, whichever round the secret is from. That a reveal
// has only its own round's texts and trees is claimed by `overview.of`.
fn Asking.is_revealed(self, db: State) -> Bool {
  game = db.games.get(@code) else return false
  game.round(@round else game.rounds.size)?.phase == :revealed
}

// Whether they're in the middle of their look in the round that they ask for, and the two states
// give them different words to read.
spec fn Asking.reads_other_words(self, before: State, after: State) -> Bool {
  number = @round else (before.games.row(@code)?.rounds.size else 0)
  facts.part(before, @code, number, @user.id)?.turn is some(:reading(until))
    and @now < until
    and facts.exemplar(before, @code, number, @user.id)
      != facts.exemplar(after, @code, number, @user.id)
}

// Until the reveal, nobody can tell what the true tree is, or whose each copy is.
pub fn hides_answer(
  edit db: State,
  asking: Asking,
  key: RoundKey,
  other: Private<Answer>,
) -> ProofOnly<Bool> fails nothing {
  claim result

  if asking.is_revealed(db) { return proof_only(true) }
  before = asking.outcome(db)
  db.answers.put(key, other)
  after = asking.outcome(db)
  proof_only(identical(before, after))
}

// A player's parent makes no difference to anything but the words that they read during their look.
pub fn hides_parent(
  edit db: State,
  asking: Asking,
  key: PlayerKey,
  other: Private<Text>,
) -> ProofOnly<Bool> fails nothing {
  claim result or asking.reads_other_words(old db, db)

  if asking.is_revealed(db) { return proof_only(true) }
  before = asking.outcome(db)
  db.parents.put(key, other)
  after = asking.outcome(db)
  proof_only(identical(before, after))
}

// Nobody reads another's version, except as their exemplar or in the lineup, where it has no name.
pub fn hides_version(
  edit db: State,
  asking: Asking,
  key: PlayerKey,
  other: Private<Text>,
) -> ProofOnly<Bool> fails nothing {
  claim result or asking.reads_other_words(old db, db)

  if asking.is_revealed(db) or key.2 == asking.user.id { return proof_only(true) }
  before = asking.outcome(db)
  db.versions.put(key, other)
  after = asking.outcome(db)
  proof_only(identical(before, after))
}

// Until the reveal, nobody can tell what anyone else has proposed.
pub fn hides_proposal(
  edit db: State,
  asking: Asking,
  key: PlayerKey,
  other: Private<Tree>,
) -> ProofOnly<Bool> fails nothing {
  claim result

  if asking.is_revealed(db) or key.2 == asking.user.id { return proof_only(true) }
  before = asking.outcome(db)
  db.proposals.put(key, other)
  after = asking.outcome(db)
  proof_only(identical(before, after))
}
