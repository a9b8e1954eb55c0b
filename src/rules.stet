// The rules that every change has to follow. Each compares the State before a change with the State
// after it, and `State.rules` gives each its name.
import server/private_rows
import ../share/limits
import ./state { Game, State }

pub fn only_host_changes_game(before: State, after: State, user_id: Str) -> Bool {
  after.games.all_old_rows(before.games, game => game.host_id == user_id)
    and after.games.all_new_values(before.games, game => game.host_id, id => id == user_id)
}

// Only a new game is tested, so someone who is already over the limit can still finish theirs.
pub fn hosts_have_room(before: State, after: State) -> Bool {
  after.games.all_new_values(
    before.games,
    game => game.host_id,
    id => after.games.count_by(it => it.host, id) <= limits.max_hosted_games,
  )
}

pub fn game_only_moves_on(before: State, after: State) -> Bool {
  after.games.all_changes(before.games, (_, old_game, new_game) => {
    game = new_game else return true
    previous = old_game else return game.phase is :copying
    (previous.phase, game.phase) is (:copying, :guessing) | (:guessing, :revealed)
      and game == Game { ..previous, phase: game.phase }
  })
}

pub fn only_own_seat(before: State, after: State, user_id: Str) -> Bool {
  after.seats.all_changes(before.seats, ((code, id), _, new_seat) => {
    game = after.games.get(code) else return new_seat is none
    new_seat is not none and id == user_id and game.phase is not :revealed
  })
}

pub fn versions_are_final(before: State, after: State, user_id: Str) -> Bool {
  after.versions.all_changes(before.versions, ((code, author_id), old_version, new_version) => {
    game = after.games.get(code) else return new_version is none
    old_version is none and author_id == user_id and game.phase is :copying
  })
}

// An exemplar is only shown while a turn is at `reading`. A turn only goes forward, so none gets
// there twice, and a player's can't go round it.
pub fn one_look_each(before: State, after: State, now: Moment) -> Bool {
  after.seats.all_changes(before.seats, ((code, id), old_seat, new_seat) => {
    (some(game), some(seat)) = (after.games.get(code), new_seat) else return true
    previous = old_seat?.turn else :not_started
    if seat.turn == previous { return true }
    game.phase is :copying and match (previous, seat.turn) {
      (:not_started, :reading(until)) =>
        id != game.host_id and until == now + Duration.from_seconds(game.look_seconds)
      (:reading(until), :writing(since)) => since == min(until, now)
      (:reading(until), :handed_in(at)) => until <= now and at == now
      (:writing(_), :handed_in(at)) => at == now
      (:not_started, :handed_in(at)) => id == game.host_id and at == now
      else => false
    }
  })
}

// A parent was written before its copy was, so the true tree has no loop.
pub fn one_parent_each(before: State, after: State) -> Bool {
  each_copy_has_one = after.versions.all_changes(before.versions, ((code, id), _, _) => {
    game = after.games.get(code) else return true
    id == game.host_id or after.parents.has((code, id))
  })

  each_is_earlier = after.parents.all_changes(before.parents, ((code, id), old_row, new_row) => {
    if not after.games.has(code) { return new_row is none }
    (none, some(stored)) = (old_row, new_row) else return false
    parent_id = stored.read(private_rows.read_as(code)) else return false
    before.versions.has((code, parent_id)) and not before.versions.has((code, id))
  })

  each_copy_has_one and each_is_earlier
}

pub fn lineup_is_final(before: State, after: State) -> Bool {
  lineups = after.lineups.all_changes(before.lineups, (code, _, lineup) => {
    if after.games.has(code) { ends_copying(before, after, code) } else { lineup is none }
  })

  answers = after.answers.all_changes(before.answers, (code, _, answer) => {
    if after.games.has(code) { ends_copying(before, after, code) } else { answer is none }
  })

  lineups and answers
}

fn ends_copying(before: State, after: State, code: Str) -> Bool {
  before.games.get(code)?.phase == :copying and after.games.get(code)?.phase == :guessing
}

pub fn only_own_proposal(before: State, after: State, user_id: Str) -> Bool {
  after.proposals.all_changes(before.proposals, ((code, id), _, new_tree) => {
    game = after.games.get(code) else return new_tree is none
    id == user_id and game.phase is :guessing
  })
}

pub fn deleting_leaves_nothing(before: State, after: State) -> Bool {
  // A new table won't compile until it's listed here.
  State { names: _, games, seats, versions, parents, lineups, answers, proposals } = after
  games.all_changes(before.games, (code, _, game) => {
    if game is not none { return true }
    rows = seats.count_under(code)
      + versions.count_under(code)
      + parents.count_under(code)
      + proposals.count_under(code)
    rows == 0 and not lineups.has(code) and not answers.has(code)
  })
}
