// The rules that every change has to follow. Each compares the State before a change with the State
// after it, and `State.rules` gives each its name.
import server/private_rows
import ../share/limits
import ./state { Game, Phase, Round, Seat, State }
import ./turns { Turn }

// What a change does to a game that's there both before and after it. The choice is that of the
// next setter. Any other change is taken for one of these, and `game_only_moves_on` refuses it.
type GameEvent = choice_changes | round_starts | round_moves_on | round_is_called_off

fn game_event(previous: Game, game: Game) -> GameEvent {
  match game.newest().phase {
    _ if game.rounds.size > previous.rounds.size => :round_starts
    phase if phase == previous.newest().phase => :choice_changes
    :called_off => :round_is_called_off
    else => :round_moves_on
  }
}

pub fn only_host_or_setter_changes_game(before: State, after: State, user_id: Str) -> Bool {
  after.games.all_changes(before.games, (code, old_game, new_game) => {
    // A game is created and deleted by its host.
    (some(previous), some(game)) =
      (old_game, new_game) else return (old_game else new_game)?.host_id == user_id
    is_host = previous.host_id == user_id
    game.host_id == previous.host_id and match game_event(previous, game) {
      :choice_changes => is_host or chosen_setter_leaves(after, code, previous, game, user_id)
      :round_starts => previous.next_setter_id == user_id
      :round_moves_on => previous.newest().setter_id == user_id
      :round_is_called_off => is_host
    }
  })
}

// Whoever was chosen to set the next round takes that choice with them when they leave.
fn chosen_setter_leaves(after: State, code: Str, previous: Game, game: Game, id: Str) -> Bool {
  previous.next_setter_id == id and game.next_setter_id is none and not after.has_member(code, id)
}

// Only a new game is tested, so someone who is already over the limit can still finish theirs.
pub fn hosts_have_room(before: State, after: State) -> Bool {
  after.games.all_new_values(
    before.games,
    game => game.host_id,
    id => after.games.count_by(it => it.host, id) <= limits.max_hosted_games,
  )
}

pub fn game_only_moves_on(before: State, after: State) -> Bool {
  after.games.all_changes(before.games, (code, old_game, new_game) => {
    game = new_game else return true
    previous = old_game else return is_new_game(game)
    match game_event(previous, game) {
      :choice_changes => only_changes_choice(after, code, previous, game)
      :round_starts => only_starts_round(previous, game)
      :round_moves_on | :round_is_called_off => only_changes_phase(previous, game)
    }
  })
}

fn is_new_game(game: Game) -> Bool {
  first = game.newest()
  game.rounds.size == 1 and first.setter_id == game.host_id and first.phase is :copying
}

fn only_changes_choice(after: State, code: Str, previous: Game, game: Game) -> Bool {
  may_be_chosen = game.next_setter_id is not some(id)
    or (previous.may_have_another_round() and after.has_member(code, id))
  previous.newest().phase.is_over()
    and may_be_chosen
    and game == Game { ..previous, next_setter_id: game.next_setter_id }
}

fn only_starts_round(previous: Game, game: Game) -> Bool {
  round = game.newest()
  previous.next_setter_id == round.setter_id
    and round.phase is :copying
    and game == Game { ..previous, rounds: previous.rounds + [round], next_setter_id: none }
}

fn only_changes_phase(previous: Game, game: Game) -> Bool {
  (number, phase) = (previous.rounds.size, game.newest().phase)
  is_next_phase = match (previous.newest().phase, phase) {
    (:copying, :guessing) | (:guessing, :revealed) => true
    (:copying | :guessing, :called_off) => number > 1
    else => false
  }

  is_next_phase and game == previous.with_phase(number, phase)
}

fn phase_of(db: State, code: Str, number: Int) -> Phase? {
  db.games.get(code)?.round(number)?.phase
}

type SeatEvent = joins | plays | leaves | comes_back

// `had_left` is none if the seat is new.
table seat_event(had_left: Bool?, has_left: Bool) -> SeatEvent {
  _           | true  => :leaves
  none        | false => :joins
  some(false) | false => :plays
  some(true)  | false => :comes_back
}

pub fn only_own_seat(before: State, after: State, user_id: Str) -> Bool {
  after.seats.all_changes(before.seats, ((code, id), old_seat, new_seat) => {
    // A seat goes just when its game is deleted.
    game = after.games.get(code) else return new_seat is none
    seat = new_seat else return false
    changed = changed_parts(old_seat, seat)
    are_in_play = changed.all(number => game.round(number)?.phase is some(:copying | :guessing))
    id == user_id and match seat_event(old_seat?.has_left, seat.has_left) {
      :joins => game.admits_people() and are_in_play
      :plays => game.admits_people() and are_in_play and old_seat?.joined == seat.joined
      :leaves => old_seat?.has_left == false and changed.is_empty()
      :comes_back => game.admits_people() and changed.is_empty()
    }
  })
}

// The numbers of the rounds in which a seat's part has changed.
fn changed_parts(old_seat: Seat?, seat: Seat) -> List<Int> {
  previous = old_seat else Seat { ..seat, parts: Map() }
  numbers = previous.parts.keys() + seat.parts.keys()
  numbers.filter(number => previous.part(number) != seat.part(number))
}

pub fn versions_are_final(before: State, after: State, user_id: Str) -> Bool {
  after.versions.all_changes(before.versions, ((code, number, id), old_version, new_version) => {
    if not after.games.has(code) { return new_version is none }
    old_version is none and id == user_id and phase_of(after, code, number) == :copying
  })
}

// An exemplar is only shown while a turn is at `reading`. A turn only goes forward, so none gets
// there twice, and a player's can't go round it.
pub fn one_look_each(before: State, after: State, now: Moment) -> Bool {
  after.seats.all_changes(before.seats, ((code, id), old_seat, new_seat) => {
    (some(game), some(seat)) = (after.games.get(code), new_seat) else return true
    changed_parts(old_seat, seat).all(number => {
      (from, to) = (old_seat?.part(number).turn else :not_started, seat.part(number).turn)
      from == to or (game.round(number) is some(round) and is_next_turn(round, id, from, to, now))
    })
  })
}

fn is_next_turn(round: Round, id: Str, from: Turn, to: Turn, now: Moment) -> Bool {
  round.phase is :copying and match (from, to) {
    (:not_started, :reading(until)) =>
      id != round.setter_id and until == now + Duration.from_seconds(round.look_seconds)
    (:reading(until), :writing(since)) => since == min(until, now)
    (:reading(until), :handed_in(at)) => until <= now and at == now
    (:writing(_), :handed_in(at)) => at == now
    (:not_started, :handed_in(at)) => id == round.setter_id and at == now
    else => false
  }
}

// A parent was written before its copy was, and in the same round, so the true tree has no loop.
pub fn one_parent_each(before: State, after: State) -> Bool {
  each_copy_has_one = after.versions.all_changes(before.versions, ((code, number, id), _, _) => {
    game = after.games.get(code) else return true
    game.round(number)?.setter_id == id or after.parents.has((code, number, id))
  })

  each_is_earlier = after.parents.all_changes(before.parents, (key, old_row, new_row) => {
    (code, number, _) = key
    if not after.games.has(code) { return new_row is none }
    (none, some(stored)) = (old_row, new_row) else return false
    parent_id = stored.read(private_rows.read_as(code)) else return false
    before.versions.has((code, number, parent_id)) and not before.versions.has(key)
  })

  each_copy_has_one and each_is_earlier
}

pub fn lineup_is_final(before: State, after: State) -> Bool {
  lineups = after.lineups.all_changes(before.lineups, ((code, number), _, lineup) => {
    if after.games.has(code) { ends_copying(before, after, code, number) } else { lineup is none }
  })

  answers = after.answers.all_changes(before.answers, ((code, number), _, answer) => {
    if after.games.has(code) { ends_copying(before, after, code, number) } else { answer is none }
  })

  lineups and answers
}

fn ends_copying(before: State, after: State, code: Str, number: Int) -> Bool {
  phase_of(before, code, number) == :copying and phase_of(after, code, number) == :guessing
}

pub fn only_own_proposal(before: State, after: State, user_id: Str) -> Bool {
  after.proposals.all_changes(before.proposals, ((code, number, id), _, new_tree) => {
    if not after.games.has(code) { return new_tree is none }
    id == user_id and after.has_member(code, id) and phase_of(after, code, number) == :guessing
  })
}

pub fn deleting_leaves_nothing(before: State, after: State) -> Bool {
  // A new table won't compile until it's listed here.
  State { names: _, games, seats, versions, parents, lineups, answers, proposals } = after
  games.all_changes(before.games, (code, _, game) => {
    if game is not none { return true }
    rows = seats.count_under(code)
      + versions.count_under(code)
      + parents.count_under(code)
      + lineups.count_under(code)
      + answers.count_under(code)
      + proposals.count_under(code)
    rows == 0
  })
}
