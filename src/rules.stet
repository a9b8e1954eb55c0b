// The rules that every change has to follow. Each compares the State before a change with the State
// after it, and `State.rules` gives each its name.
import ./state { Game, State }

pub fn only_host_changes_game(before: State, after: State, user_id: Str) -> Bool {
  after.games.all_old_rows(before.games, game => game.host_id == user_id)
    and after.games.all_new_values(before.games, game => game.host_id, id => id == user_id)
}

pub fn game_only_moves_on(before: State, after: State) -> Bool {
  after.games.all_changes(before.games, (_, old_game, new_game) => {
    game = new_game else return true
    previous = old_game else return game.phase is :copying
    (previous.phase, game.phase) is (:copying, :guessing) | (:guessing, :revealed)
      and game == Game { ..previous, phase: game.phase }
  })
}

pub fn only_own_seat(before: State, after: State, user_id: Str) -> Bool {
  after.seats.all_changes(before.seats, ((code, id), _, new_seat) => {
    game = after.games.get(code) else return new_seat is none
    new_seat is not none and id == user_id and game.phase is not :revealed
  })
}

pub fn versions_are_final(before: State, after: State, user_id: Str) -> Bool {
  after.versions.all_changes(before.versions, ((code, author_id), old_version, new_version) => {
    game = after.games.get(code) else return new_version is none
    old_version is none and author_id == user_id and game.phase is :copying
  })
}
