// A game's rounds: choosing who sets the next, starting it, and calling it off. Each call names
// its round, so one that comes late is refused, and never taken for another's.
import calls
import server/backend { Tx, User }
import server/private_rows { Private }
import ../share/limits
import ./access
import ./access { Member }
import ./account
import ./facts
import ./invariants
import ./state
import ./state { Game, LookSeconds, Part, Passage, Round, State }

pub type Phase = state.Phase

// Where a game has got to. It has nothing from inside a round, and costs little to work out.
// `rounds` begins with round 1. `people` has their names, since a count wouldn't tell a page that
// one has taken another's place.
pub data Schedule {
  title: Text,
  people: List<Text>,
  rounds: List<ListedRound>,
  next_setter: NextSetter?,
  choice: SetterChoice?,
}

pub data ListedRound { setter: Text, phase: Phase }

pub data NextSetter { name: Text, is_you: Bool }

// Only the host is sent this, while there's a setter to choose. The choice starts at `offered_id`.
pub data SetterChoice { candidates: List<Candidate>, offered_id: Text }

pub data Candidate { key id: Text, name: Text }

export query schedule(user: User, db: State, code: Text) -> Schedule {
  schedule_for(db, access.member(db, user, code))
}

pub fn schedule_for(db: State, asking: Member) -> Schedule {
  game = asking.game
  Schedule {
    title: game.title,
    people: access.seats(db, asking).map(((id, _)) => account.name_of(db, id)),
    rounds: game.rounds.map(round => ListedRound {
      setter: account.name_of(db, round.setter_id),
      phase: round.phase,
    }),
    next_setter: game.next_setter_id.map(id => NextSetter {
      name: account.name_of(db, id),
      is_you: asking.is_next_setter(),
    }),
    choice: if asking.is_host() and game.may_have_another_round() {
      choice(db, asking)
    } else {
      none
    },
  }
}

fn choice(db: State, host: Member) -> SetterChoice? {
  ids = access.seats(db, host).map(((id, _)) => copy id)
  next_in_turn = try ids.min_by(id => host.game.rounds.count(round => round.setter_id == id))
  SetterChoice {
    candidates: ids.map(id => Candidate { id, name: account.name_of(db, id) }),
    offered_id: host.game.next_setter_id else next_in_turn,
  }
}

// A `setter_id` of none withdraws the choice.
export mutation choose_setter(
  user: User,
  edit db: State,
  code: Text,
  round: Int,
  setter_id: Text?,
) {
  claim succeeds
    == (is_next_round(old db, code, round)
      and is_host(old db, code, user.id)
      and if setter_id is some(id) { facts.is_member(old db, code, id) })
  claim if succeeds {
    db.games.row(code) is some(game) and game.next_setter_id == setter_id
  }

  host = access.host(db, user, code)
  check_is_next(db, host.game, round)
  if setter_id is some(id) and not db.has_member(code, id) {
    fail calls.invalid("Choose someone who is in this game.")
  }

  db.games.put(code, Game { ..host.game, next_setter_id: setter_id })
}

export mutation start(
  user: User,
  edit db: State,
  edit tx: Tx,
  code: Text,
  round: Int,
  passage: Passage,
  look_seconds: LookSeconds,
) {
  claim succeeds
    == (is_next_round(old db, code, round)
      and (old db).games.row(code)?.next_setter_id == user.id
      and facts.is_member(old db, code, user.id))
  claim if succeeds {
    facts.round(db, code, round) == Round { setter_id: user.id, look_seconds, phase: :copying }
      and facts.text_by(db, code, round, user.id) == passage
  }

  setter = access.member(db, user, code)
  game = setter.game
  check_is_next(db, game, round)
  if not setter.is_next_setter() {
    chosen_id = game.next_setter_id else fail calls.forbidden(
      "Nobody is chosen to set round {round}. The host may have withdrawn the choice."
    )

    fail calls.forbidden(
      "The host has chosen {account.name_of(db, chosen_id)} to set round {round}."
    )
  }

  // So neither the test nor the insert below ever panics.
  prove if invariants.is_valid(db) {
    setter.seat.part(round).turn is :not_started and not db.versions.has((code, round, user.id))
  }

  if setter.seat.part(round).turn is not :not_started { panic("no turn comes before its round") }
  rounds = game.rounds + [Round { setter_id: user.id, look_seconds }]
  db.games.put(code, Game { ..game, rounds, next_setter_id: none })
  db.seats.put((code, user.id), setter.seat.with_part(round, Part { turn: :handed_in(tx.now) }))
  db.versions.insert((code, round, user.id), Private<Text>(code, passage))
}

// Its rows stay until the game is deleted, but nothing shows them.
export mutation call_off(user: User, edit db: State, code: Text, round: Int) {
  claim succeeds
    == (is_host(old db, code, user.id)
      and round > 1
      and facts.phase(old db, code, round) is some(:copying | :guessing))
  claim if succeeds { facts.phase(db, code, round) == :called_off }

  host = access.player_to_act(access.host(db, user, code), round)
  if round == 1 { fail calls.invalid("The first round can't be called off.") }
  if host.phase() is :revealed {
    fail calls.invalid("Round {round} has already been revealed.")
  }

  db.games.put(code, host.member.game.with_phase(round, :called_off))
}

fn check_is_next(db: State, game: Game, number: Int) {
  if game.round(number) is some(round) {
    fail calls.invalid("{account.name_of(db, round.setter_id)} has already started round {number}.")
  }

  newest = game.rounds.size
  if not game.newest().phase.is_over() { fail calls.invalid("Round {newest} isn't over yet.") }
  if newest == limits.max_rounds { fail calls.invalid("This game has had all its rounds.") }
  if number != newest + 1 { fail calls.invalid("The next round is round {newest + 1}.") }
}

// ## What the claims mean

spec fn is_next_round(db: State, code: Str, number: Int) -> Bool {
  number <= 27
    and facts.phase(db, code, number - 1) is some(:revealed | :called_off)
    and facts.round(db, code, number) is none
}

spec fn is_host(db: State, code: Str, id: Str) -> Bool {
  db.games.row(code)?.host_id == id and facts.is_member(db, code, id)
}
