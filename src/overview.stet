// All that one person is shown of a game's round. It's a single query, so that a screen never mixes
// two phases.
import time
import server/backend { Now, User }
import ../share/tree { Tree }
import ./access
import ./access { Player }
import ./account
import ./facts
import ./invariants
import ./results { Results }
import ./rounds { Schedule }
import ./state { Part, State }
import ./turns
import ./turns { Turn }

// `copies_left_behind` is how many copies are by people who have left. Only the setter is told.
pub data Overview {
  code: Text,
  schedule: Schedule,
  is_host: Bool,
  round: Int,
  is_setter: Bool,
  people: List<Person>,
  copies_left_behind: Int?,
  look_seconds: Int,
  stage: Stage,
}

pub type Stage = copying(Desk) | guessing(Board) | revealed(Results) | called_off

// `texts` has the original, and then the copies in the order of their letters. `tree` is the
// asker's own, and `was_cut_off` says that the copying ended in the middle of their turn.
pub data Board { texts: List<Text>, tree: Tree, is_done: Bool, was_cut_off: Bool }

// Where someone has got to in the copying.
pub type Desk =
  | waiting(for_desk: time.Milliseconds?)
  | reading(exemplar: Text, left: time.Milliseconds)
  | writing
  | handed_in(text: Text)

pub type Progress = waiting | working | done

pub data Person { name: Text, is_host: Bool, is_setter: Bool, is_you: Bool, progress: Progress? }

// With no `round`, this is the game's newest.
export query of(user: User, db: State, now: Now, code: Text, round: Int? = none) -> Overview {
  spec number = round else (db.games.row(code)?.rounds.size else 0)

  // Everyone in the game is answered, and nobody else is, whatever their role.
  claim succeeds
    == (facts.round(db, code, number) is not none and facts.is_member(db, code, user.id))
  claim if succeeds { result.round == number }
  claim if succeeds { result.stage.is_true_to(db, code, number, user.id, now) }
  claim if succeeds and invariants.is_valid(db) {
    result.stage.is_up_to_date(db, code, number, user.id, now)
  }

  // Nobody is sent a text or a tree of a round that was called off.
  claim if succeeds {
    (result.stage is :called_off) == (facts.phase(db, code, number) == :called_off)
  }

  // A player isn't told who has copied so far, even if they're the host.
  claim if succeeds
      and facts.round(db, code, number) is some(played)
      and played.phase is :copying
      and user.id != played.setter_id {
    result.copies_left_behind is none and every person in result.people { person.progress is none }
  }

  // In the revealed tree, each copy's parent is the very text that its author was given to read.
  claim if succeeds and invariants.is_valid(db) and result.stage is :revealed(shown) {
    every id: Text { shown.has_link_of(db, code, number, id) }
  }

  member = access.member(db, user, code)
  newest = member.game.rounds.size
  player = access.player(member, round else newest)
  current = stage(db, player, now)
  prove if invariants.is_valid(db) and current is :revealed(shown) {
    every id: Text { shown.has_link_of(db, code, number, id) }
  } by {
    if current is :revealed(it) { results.reveals_every_link(db, code, number, it) }
  }

  Overview {
    code,
    schedule: rounds.schedule_for(db, player.member),
    is_host: player.member.is_host(),
    round: player.round,
    is_setter: player.is_setter(),
    people: people(db, player),
    copies_left_behind: if player.is_setter() and player.phase() is :copying {
      access.parts_left_behind(db, player).size
    } else {
      none
    },
    look_seconds: player.look_seconds(),
    stage: current,
  }
}

fn stage(db: State, asking: Player, now: Moment) -> Stage {
  if asking.phase() is :called_off { return :called_off }
  lineup = access.lineup(db, asking) else return :copying(desk(db, asking, now))
  if results.of(db, asking, lineup) is some(shown) { return :revealed(shown) }
  :guessing(Board {
    texts: lineup.texts,
    tree: access.own_tree(db, asking, lineup),
    is_done: asking.part().is_done,
    was_cut_off: asking.part().turn is :reading(_) | :writing(_),
  })
}

fn desk(db: State, asking: Player, now: Moment) -> Desk {
  if access.own_version(db, asking) is some(text) { return :handed_in(text) }
  if asking.part().turn is :not_started {
    return :waiting(
      turns.wait_for_desk(access.parts_in_relay(db, asking).map(((_, part)) => part.turn), now)
    )
  }

  match (access.exemplar(db, asking, now), asking.part().turn.look_left(now)) {
    (some(exemplar), some(left)) => :reading(exemplar, left)
    else => :writing
  }
}

// They're listed in the order that they joined.
fn people(db: State, asking: Player) -> List<Person> {
  access.seats(db, asking.member).map(((id, seat)) => Person {
    name: account.name_of(db, id),
    is_host: id == asking.member.game.host_id,
    is_setter: id == asking.setter_id(),
    is_you: id == asking.member.id,
    progress: progress(asking, id, seat.part(asking.round)),
  })
}

fn progress(asking: Player, id: Str, part: Part) -> Progress? {
  match asking.phase() {
    :copying if access.may_see_turn(asking, id) => progress_of(part.turn)
    :guessing if part.is_done => :done
    // A setter needn't propose a tree, so nobody is left waiting for theirs.
    :guessing if id != asking.setter_id() => :working
    else => none
  }
}

table progress_of(turn: Turn) -> Progress {
  :not_started               => :waiting
  :reading(_) or :writing(_) => :working
  :handed_in(_)              => :done
}

// ## What the claims mean

// Whether this shows the user with `id` what's really saved.
spec fn Stage.is_true_to(self, db: State, code: Str, number: Int, id: Str, now: Moment) -> Bool {
  match self {
    :copying(:reading(exemplar, left)) => facts.exemplar(db, code, number, id) == exemplar
      and facts.part(db, code, number, id)?.turn is some(:reading(until))
      and now < until
      and left == until - now
    :copying(:handed_in(text)) => facts.text_by(db, code, number, id) == text
    :copying(_) => true
    :guessing(board) => db.lineups.row((code, number)) is some(lineup)
      and board.texts == lineup.texts
      and board.tree.parents == facts.choices_by(db, code, number, id, lineup.texts.size)
    :revealed(shown) => facts.phase(db, code, number) == :revealed
      and db.lineups.row((code, number))?.texts == shown.texts
      and shown.has_answer(db, code, number)
      and shown.has_proposals(db, code, number, id)
      and shown.is_marked_right()
    :called_off => true
  }
}

// Whether this is the screen for the round's phase and the user's turn.
spec fn Stage.is_up_to_date(self, db: State, code: Str, number: Int, id: Str, now: Moment) -> Bool {
  (some(phase), some(part)) =
    (facts.phase(db, code, number), facts.part(db, code, number, id)) else return false
  match self {
    :copying(desk) => phase is :copying and match part.turn {
      :not_started => desk is :waiting(_)
      :reading(until) if now < until => desk is :reading(_, _)
      :reading(_) | :writing(_) => desk is :writing
      :handed_in(_) => desk is :handed_in(_)
    }
    :guessing(_) => phase is :guessing
    :revealed(_) => phase is :revealed
    :called_off => phase is :called_off
  }
}
