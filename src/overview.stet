// All that one person is shown of a game. It's a single query, so that a screen never mixes two
// phases.
import time
import server/backend { Now, User }
import ../share/tree { Tree }
import ./access
import ./access { Player }
import ./account
import ./facts
import ./invariants
import ./results { Results }
import ./state { Seat, State }
import ./turns
import ./turns { Turn }

pub data Overview {
  code: Text,
  title: Text,
  is_host: Bool,
  round: Int,
  is_setter: Bool,
  people: List<Person>,
  look_seconds: Int,
  stage: Stage,
}

pub type Stage = copying(Desk) | guessing(Board) | revealed(Results)

// `texts` has the original, and then the copies in the order of their letters. `tree` is the
// asker's own, and `was_cut_off` says that the copying ended in the middle of their turn.
pub data Board { texts: List<Text>, tree: Tree, is_done: Bool, was_cut_off: Bool }

// Where someone has got to in the copying.
pub type Desk =
  | waiting(for_desk: time.Milliseconds?)
  | reading(exemplar: Text, left: time.Milliseconds)
  | writing
  | handed_in(text: Text)

pub type Progress = waiting | working | done

pub data Person { name: Text, is_host: Bool, is_setter: Bool, is_you: Bool, progress: Progress? }

export query of(user: User, db: State, now: Now, code: Text) -> Overview {
  // Everyone in the game is answered, and nobody else is, whatever their role.
  claim succeeds == (db.games.row(code) is not none and db.seats.row((code, user.id)) is not none)
  claim if succeeds { result.stage.is_true_to(db, code, user.id, now) }
  claim if succeeds and invariants.is_valid(db) {
    result.stage.is_up_to_date(db, code, user.id, now)
  }

  // A player isn't told who has copied so far.
  claim if succeeds
      and db.games.row(code) is some(game)
      and game.phase is :copying
      and user.id != game.host_id {
    every person in result.people { person.progress is none }
  }

  // In the revealed tree, each copy's parent is the very text that its author was given to read.
  claim if succeeds and invariants.is_valid(db) and result.stage is :revealed(shown) {
    every id: Text {
      if (facts.text_by(db, code, id), facts.exemplar(db, code, id))
          is (some(written), some(given)) {
        any version in 0..shown.texts.size {
          shown.has_link(version, facts.name(db, id), given, written)
        }
      }
    }
  }

  player = access.player(db, user, code, 1)
  Overview {
    code,
    title: player.game.title,
    is_host: access.member(db, user, code).is_host(),
    round: player.number,
    is_setter: player.is_setter(),
    people: people(db, player),
    look_seconds: player.game.look_seconds,
    stage: stage(db, player, now),
  }
}

fn stage(db: State, asking: Player, now: Moment) -> Stage {
  lineup = access.lineup(db, asking) else return :copying(desk(db, asking, now))
  if results.of(db, asking, lineup) is some(shown) { return :revealed(shown) }
  :guessing(Board {
    texts: lineup.texts,
    tree: access.own_tree(db, asking, lineup),
    is_done: asking.seat.is_done,
    was_cut_off: asking.seat.turn is :reading(_) | :writing(_),
  })
}

fn desk(db: State, asking: Player, now: Moment) -> Desk {
  if access.own_version(db, asking) is some(text) { return :handed_in(text) }
  if asking.seat.turn is :not_started {
    return :waiting(
      turns.wait_for_desk(access.seats(db, asking).map(((_, seat)) => seat.turn), now)
    )
  }

  match (access.exemplar(db, asking, now), asking.seat.turn.look_left(now)) {
    (some(exemplar), some(left)) => :reading(exemplar, left)
    else => :writing
  }
}

// They're listed in the order that they joined.
fn people(db: State, asking: Player) -> List<Person> {
  seats = access.seats(db, asking).sorted_by(((_, seat)) => seat.joined)
  seats.map(((id, seat)) => Person {
    name: account.name_of(db, id),
    is_host: id == asking.game.host_id,
    is_setter: id == asking.game.host_id,
    is_you: id == asking.id,
    progress: progress(asking, id, seat),
  })
}

fn progress(asking: Player, id: Str, seat: Seat) -> Progress? {
  match asking.game.phase {
    :copying if access.may_see_turn(asking, id) => progress_of(seat.turn)
    :guessing if seat.is_done => :done
    // A setter needn't propose a tree, so nobody is left waiting for theirs.
    :guessing if id != asking.game.host_id => :working
    else => none
  }
}

table progress_of(turn: Turn) -> Progress {
  :not_started               => :waiting
  :reading(_) or :writing(_) => :working
  :handed_in(_)              => :done
}

// ## What the claims mean

// Whether this shows the user with `id` what's really saved.
spec fn Stage.is_true_to(self, db: State, code: Str, id: Str, now: Moment) -> Bool {
  match self {
    :copying(:reading(exemplar, left)) => facts.exemplar(db, code, id) == exemplar
      and db.seats.row((code, id))?.turn is some(:reading(until))
      and now < until
      and left == until - now
    :copying(:handed_in(text)) => facts.text_by(db, code, id) == text
    :copying(_) => true
    :guessing(board) => db.lineups.row(code) is some(lineup)
      and board.texts == lineup.texts
      and board.tree.parents == facts.choices_by(db, code, id, lineup.texts.size)
    :revealed(shown) => db.games.row(code)?.phase == :revealed
      and db.lineups.row(code)?.texts == shown.texts
      and shown.has_answer(db, code)
      and shown.has_proposals(db, code, id)
      and shown.is_marked_right()
  }
}

// Whether this is the screen for the game's phase and the user's turn.
spec fn Stage.is_up_to_date(self, db: State, code: Str, id: Str, now: Moment) -> Bool {
  (some(game), some(seat)) = (db.games.row(code), db.seats.row((code, id))) else return false
  match self {
    :copying(desk) => game.phase is :copying and match seat.turn {
      :not_started => desk is :waiting(_)
      :reading(until) if now < until => desk is :reading(_, _)
      :reading(_) | :writing(_) => desk is :writing
      :handed_in(_) => desk is :handed_in(_)
    }
    :guessing(_) => game.phase is :guessing
    :revealed(_) => game.phase is :revealed
  }
}
