// What the server saves, and the rules that it follows. Rows are held in memory, and each change is
// synced to a log on disk before the reply is sent.
import server/members
import server/private_rows { Private }
import server/saved_state
import server/store
import ../share/limits
import ../share/tree { Tree }
import ./before_rounds { GameV1, SeatV1 }
import ./invariants
import ./roles { Role }
import ./rules
import ./turns { Turn }

// A form shows the message that follows each `where`.
pub type UserName = Text
  where not it.is_blank() and it.char_count() <= 100, "Enter a name of up to 100 characters."

pub type Title = Text
  where not it.is_blank() and it.char_count() <= 60, "Give the game a name of up to 60 characters."

pub type Passage = Text
  where limits.has_words(it, limits.min_passage_words, limits.max_passage_words),
    "Enter a passage of 5 to 80 words."

pub type CopyText = Text
  where limits.has_words(it, 1, limits.max_copy_words), "Write from 1 to 120 words."

pub type LookSeconds = Int where 10 <= it <= 120, "Allow from 10 to 120 seconds."

pub type Phase = copying | guessing | revealed | called_off

pub fn Phase.is_over(self) -> Bool { self is :revealed | :called_off }

pub data Round { setter_id: Text, look_seconds: LookSeconds, phase: Phase = :copying }

// Only the newest round can be in play. `next_setter_id` is who has been chosen to start another.
pub data Game {
  title: Title,
  host_id: Text,
  started: Moment,
  rounds: List<Round>,
  next_setter_id: Text? = none,
}
  where 1 <= rounds.size <= limits.max_rounds
    and rounds[..rounds.size - 1].all(round => round.phase.is_over())
    and (next_setter_id is none or rounds[rounds.size - 1].phase.is_over())

pub Game is store.Row {
  version = 2

  fn upgrade(take old: GameV1) -> Game {
    first = Round { setter_id: old.host_id, look_seconds: old.look_seconds, phase: old.phase }
    Game { title: old.title, host_id: old.host_id, started: old.started, rounds: [first] }
  }
}

// Rounds are numbered from 1.
pub fn Game.round(self, number: Int) -> Round? {
  if 1 <= number <= @rounds.size { @rounds[number - 1] } else { none }
}

pub fn Game.newest(self) -> Round { @rounds[@rounds.size - 1] }

pub fn Game.may_have_another_round(self) -> Bool {
  @newest().phase.is_over() and @rounds.size < limits.max_rounds
}

// Whether a round is being set or played.
pub fn Game.admits_people(self) -> Bool {
  @next_setter_id is not none or not @newest().phase.is_over()
}

pub fn Game.with_phase(self, number: Int, phase: Phase) -> Game {
  var rounds = @rounds
  rounds[number - 1].phase = phase
  Game { ..self, rounds }
}

pub data GameIndexes { host: store.Index<Text> }

pub GameIndexes is store.Indexes<Text, Game> {
  fn add_keys(edit self, _code: Text, game: Game) { @host.add(game.host_id) }
}

// A game's code and a user's id.
pub type SeatKey = (Text, Text)

// A game's code and a round's number, and then a user's id.
pub type RoundKey = (Text, Int)
pub type PlayerKey = (Text, Int, Text)

// How far someone has got in one round. `is_done` says that they're happy with their tree.
pub data Part { turn: Turn = :not_started, is_done: Bool = false }

// Someone's place in a game. The host has one too. `parts` is by the round's number, and needn't
// have those in which they've done nothing, so everyone is in a new round without any change here.
// A seat is kept when its owner leaves, so that joining again can't give them a second look.
pub data Seat { joined: Moment, parts: Map<Int, Part> = Map(), has_left: Bool = false }

pub Seat is store.Row {
  version = 2

  fn upgrade(take old: SeatV1) -> Seat {
    Seat { joined: old.joined }.with_part(1, Part { turn: old.turn, is_done: old.is_done })
  }
}

pub fn Seat.part(self, number: Int) -> Part { @parts.get(number) else Part {} }

pub fn Seat.with_part(self, number: Int, part: Part) -> Seat {
  var parts = @parts
  parts[number] = part
  Seat { ..self, parts }
}

pub data SeatIndexes { user: store.Index<Text> }

pub SeatIndexes is store.Indexes<SeatKey, Seat> {
  fn add_keys(edit self, key: SeatKey, seat: Seat) {
    if not seat.has_left { @user.add(key.1) }
  }
}

// The original, and then the copies in a shuffled order. Trees number the versions as this does.
pub data Lineup { texts: List<Text> }

// The true tree, and the id of each version's author.
pub data Answer { tree: Tree, author_ids: List<Text> }
  where tree.unplaced() == 0 and author_ids.size == tree.size()

// The owner of a private row is its game's code. Only access.stet can look inside one.
pub type State {
  // By user id. Show these to others, and not email addresses.
  pub names: store.Table<Text, UserName> = store.Table(),
  pub games: store.Table<Text, Game, store.InMemory, GameIndexes> = store.Table(),  // by code
  pub seats: store.Table<SeatKey, Seat, store.InMemory, SeatIndexes> = store.Table(),

  // What each person wrote. The setter's version is the original, and the rest are the copies.
  pub versions: store.Table<PlayerKey, Private<Text>> = store.Table(),

  // The id of the person whose version each player was shown.
  pub parents: store.Table<PlayerKey, Private<Text>> = store.Table(),

  // These are made when the copying ends.
  pub lineups: store.Table<RoundKey, Lineup> = store.Table(),
  pub answers: store.Table<RoundKey, Private<Answer>> = store.Table(),

  // A Tree can't have a loop, so no proposal does.
  pub proposals: store.Table<PlayerKey, Private<Tree>> = store.Table(),
}

pub State is store.Tables {
  versions as store.key_version(2, by: before_rounds.player_key)
  parents as store.key_version(2, by: before_rounds.player_key)
  lineups as store.key_version(2, by: before_rounds.round_key)
  answers as store.key_version(2, by: before_rounds.round_key)
  proposals as store.key_version(2, by: before_rounds.player_key)
}

pub fn State.has_member(self, code: Str, id: Str) -> Bool {
  @seats.get((code, id))?.has_left == false
}

pub const database = saved_state.Database<State>.new()

// Users sign in with an email address that they've shown is theirs. Their session is in a cookie.
pub const store_options: saved_state.Options = saved_state.Options {
  members: members.Options {
    token_transport: :cookie,
    names: :confirmed_emails,
    // So that an admin who leaves can be removed by another. Any admin can then demote or disable
    // the rest.
    top_role: Role.admin.rank(),
  },
}

pub State is saved_state.Stored {
  keeps_members = true
  keeps_jobs = true
  staff_role = Role.staff.rank()  // The lowest rank for an export that takes `Staff`.

  // This runs after every change, whichever mutation, job or sign-up made it. If a rule is broken,
  // nothing is saved.
  fn rules(before: State, after: State, edit tx: saved_state.Tx) {
    only_own_name =
      after.names.all_changes(before.names, (member_id, _, _) => member_id == tx.user_id)
    tx.guard_rule(
      "only staff can set someone else's name",
      only_own_name or tx.role >= Role.staff.rank(),
    )

    // The rest are also proved for every mutation, including any that's added later.
    kept_host = tx.keeps_rule(
      "only its setter starts a round, moves it on or gives it up, and only the host does the rest",
      rules.only_host_or_setter_changes_game(before, after, tx.user_id),
    )
    proved require kept_host

    kept_room = tx.keeps_rule(
      "nobody starts more games than there's room for",
      rules.hosts_have_room(before, after),
    )
    proved require kept_room

    kept_phases = tx.keeps_rule(
      "a round starts after the one before, and then nothing changes but its phase, in order",
      rules.game_only_moves_on(before, after),
    )
    proved require kept_phases

    kept_seats = tx.keeps_rule(
      "only you leave your seat, take it while the game goes on, or play your part from it",
      rules.only_own_seat(before, after, tx.user_id),
    )
    proved require kept_seats

    kept_versions = tx.keeps_rule(
      "you write only your own version, once, while the copying lasts",
      rules.versions_are_final(before, after, tx.user_id),
    )
    proved require kept_versions

    kept_looks = tx.keeps_rule(
      "a player gets one look, of the length that the setter chose, and then hands in once",
      rules.one_look_each(before, after, tx.now),
    )
    proved require kept_looks

    kept_parents = tx.keeps_rule(
      "each copy has exactly one parent, which is an earlier version and never changes",
      rules.one_parent_each(before, after),
    )
    proved require kept_parents

    kept_lineups = tx.keeps_rule(
      "the lineup and the true tree are settled when the copying ends, and never change",
      rules.lineup_is_final(before, after),
    )
    proved require kept_lineups

    kept_proposals = tx.keeps_rule(
      "only you can change your tree, and nobody can after the reveal",
      rules.only_own_proposal(before, after, tx.user_id),
    )
    proved require kept_proposals

    kept_deletions = tx.keeps_rule(
      "deleting a game leaves nothing of it",
      rules.deleting_leaves_nothing(before, after),
    )
    proved require kept_deletions

    // No call leaves the tables at odds, so none is ever refused by `invariants`.
    if not tx.skips_proof {
      proved require if invariants.is_valid(before) { invariants.is_valid(after) }
      proved require if invariants.is_valid(before) { invariants.keeps_exemplars(before, after) }
      proved require invariants.keeps_finished_rounds(before, after)
    }
  }

  // This runs after every change too, and on all the rows when a new release starts.
  fn invariants(before: State, after: State, edit checks: saved_state.Checks) {
    has_turns = invariants.turns_are_recorded(before, after)
    checks.guard_rule(
      "a turn that has begun has a saved parent, and one that's handed in a saved copy",
      has_turns,
    )

    has_lineups = invariants.lineups_are_true(before, after)
    checks.guard_rule(
      "the lineup and the true tree are made of the saved versions and parents",
      has_lineups,
    )

    has_leaders = invariants.leaders_are_present(before, after)
    checks.guard_rule(
      "a game has its host, and the setter of a round that's being set or played",
      has_leaders,
    )

    proved require if invariants.is_valid(before)
        and checks.have_passed()
        and has_turns
        and has_lineups
        and has_leaders {
      invariants.is_valid(after)
    }
  }
}
