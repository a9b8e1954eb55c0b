// Who may see and do what. Queries and mutations get their rows from these functions, and don't
// test the user themselves.
import server/backend { User }
import ./state { Game, State }

// The games that the user is in, with their codes.
pub fn games_of(db: State, user: User) -> List<(Text, Game)> {
  db.games.all_with_key(it => it.host, user.id).to_list()
}
