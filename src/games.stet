// Starting a game, finding it again, leaving it and deleting it.
import calls
import server/backend { After, Tx, User }
import server/private_rows { Private }
import ../share/codes
import ../share/limits
import ./access
import ./account
import ./facts
import ./state { Game, LookSeconds, Part, Passage, Phase, Round, Seat, State, Title }

// `round` is the number of the newest round, and `phase` is its phase.
pub data ListedGame {
  key code: Text,
  title: Text,
  host: Text,
  started: Moment,
  round: Int,
  phase: Phase,
}

// The newest game comes first.
export query mine(user: User, db: State) -> List<ListedGame> {
  claim if succeeds {
    every game in result { facts.is_member(db, game.code, user.id) }
  }

  listed = access.games_of(db, user).map(((code, game)) => ListedGame {
    code,
    title: game.title,
    host: account.name_of(db, game.host_id),
    started: game.started,
    round: game.rounds.size,
    phase: game.newest().phase,
  })

  listed.sorted_by(game => game.started).reversed()
}

// Returns the new game's code.
export mutation host(
  _user: User,
  title: Title,
  passage: Passage,
  look_seconds: LookSeconds,
) -> After<NewGame, Text> {
  After(NewGame { code: codes.draw(), title, passage, look_seconds })
}

pub data NewGame { code: Text, title: Title, passage: Passage, look_seconds: LookSeconds }

pub NewGame is backend.Change {
  fn save(self, user: User, edit db: State, edit tx: Tx) -> Text {
    spec hosted = (old db).games.count_by(it => it.host, user.id)
    claim succeeds == ((old db).games.row(@code) is none and hosted < 1_000)
    claim if succeeds {
      result == @code and facts.text_by(db, @code, 1, user.id) == @passage
    }

    NewGame { code, title, passage, look_seconds } = self
    if db.games.count_by(it => it.host, user.id) >= limits.max_hosted_games {
      most = limits.max_hosted_games.with_commas()
      fail calls.invalid("You can host up to {most} games. Delete an old one to start another.")
    }

    if db.games.has(code) {
      fail calls.invalid("The game couldn't be started. Try again.")
    }

    first = Round { setter_id: user.id, look_seconds }
    db.games.insert(code, Game { title, host_id: user.id, started: tx.now, rounds: [first] })
    seat = Seat { joined: tx.now }.with_part(1, Part { turn: :handed_in(tx.now) })
    db.seats.insert((code, user.id), seat)
    db.versions.insert((code, 1, user.id), Private<Text>(code, passage))
    code
  }
}

// Whatever they've done in the rounds stays, since others may have copied it or been ranked with
// it.
export mutation leave(user: User, edit db: State, code: Text) {
  claim succeeds == may_leave(old db, code, user.id)
  claim if succeeds { not facts.is_member(db, code, user.id) }
  claim db.seats.differs_only_at((old db).seats, (code, user.id))
  claim db.games.differs_only_at((old db).games, code)
  claim if succeeds and (old db).games.row(code) is some(game) {
    chosen_id = if game.next_setter_id == user.id { none } else { game.next_setter_id }
    db.games.row(code) == Game { ..game, next_setter_id: chosen_id }
  }

  leaver = access.leaver(db, user, code)
  db.seats.put((code, user.id), Seat { ..leaver.seat, has_left: true })
  if leaver.is_next_setter() {
    db.games.put(code, Game { ..leaver.game, next_setter_id: none })
  }
}

export mutation delete(user: User, edit db: State, code: Text) {
  _ = access.host(db, user, code)
  db.games.remove(code)
  _ = db.lineups.remove_range(:under(code))
  _ = db.answers.remove_range(:under(code))
  _ = db.seats.remove_range(:under(code))
  _ = db.versions.remove_range(:under(code))
  _ = db.parents.remove_range(:under(code))
  _ = db.proposals.remove_range(:under(code))
}

// ## What the claims mean

spec fn may_leave(db: State, code: Str, id: Str) -> Bool {
  game = db.games.row(code) else return false
  facts.is_member(db, code, id) and id != game.host_id and every round in game.rounds {
    if round.phase is :copying | :guessing { id != round.setter_id }
  }
}
