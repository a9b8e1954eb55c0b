// All that one person is shown of a game. It's a single query, so that a screen never mixes two
// phases.
import server/backend { User }
import ./access
import ./access { Player }
import ./account
import ./state { State }

pub data Overview {
  code: Text,
  title: Text,
  is_host: Bool,
  people: List<Person>,
  own_version: Text?,
}

pub data Person { name: Text, is_host: Bool, is_you: Bool }

export query of(user: User, db: State, code: Text) -> Overview {
  player = access.player(db, user, code)
  Overview {
    code,
    title: player.game.title,
    is_host: player.is_host(),
    people: people(db, player),
    own_version: access.own_version(db, player),
  }
}

// They're listed in the order that they joined.
fn people(db: State, asking: Player) -> List<Person> {
  seats = access.seats(db, asking).sorted_by(((_, seat)) => seat.joined)
  seats.map(((id, _)) => Person {
    name: account.name_of(db, id),
    is_host: id == asking.game.host_id,
    is_you: id == asking.id,
  })
}
