// Starting a game, and finding it again.
import calls
import server/backend { After, Tx, User }
import ../share/codes
import ./access
import ./account
import ./state { Game, Phase, State, Title }

pub data ListedGame { key code: Text, title: Text, host: Text, started: Moment, phase: Phase }

// The newest game comes first.
export query mine(user: User, db: State) -> List<ListedGame> {
  listed = access.games_of(db, user).map(((code, game)) => ListedGame {
    code,
    title: game.title,
    host: account.name_of(db, game.host_id),
    started: game.started,
    phase: game.phase,
  })

  listed.sorted_by(game => game.started).reversed()
}

// Returns the new game's code.
export mutation host(_user: User, title: Title) -> After<NewGame, Text> {
  After(NewGame { code: codes.draw(), title })
}

data NewGame { code: Text, title: Title }

NewGame is backend.Change {
  fn save(self, _user: User, edit db: State, edit tx: Tx) -> Text {
    if db.games.has(@code) {
      fail calls.invalid("The game couldn't be started. Try again.")
    }

    db.games.insert(@code, Game { title: @title, host_id: tx.user_id, started: tx.now })
    @code
  }
}
