// The order of the relay: when a player may take their turn, and what they're given to copy.
import random { Rng }

// The setter's turn is over from the start, since they hand in the original.
pub type Turn =
  | not_started
  | reading(until: Moment)
  | writing(since: Moment)
  | handed_in(at: Moment)

// How long a desk is kept for someone after their look, so that one who wanders off doesn't hold
// up the rest.
const writing_time = 2m

// How much longer the player may look at their exemplar, or none if they may not.
pub fn Turn.look_left(self, now: Moment) -> Duration? {
  claim (result is not none) == (self is :reading(until) and now < until)

  if self is :reading(until) and now < until { until - now } else { none }
}

fn Turn.desk_kept_until(self) -> Moment? {
  match self {
    :reading(look_ends) | :writing(look_ends) => look_ends + writing_time
    :not_started | :handed_in(_) => none
  }
}

// The longest that it can be until a desk is free, or none if one is free now. There's a desk for
// each version, so the tree grows in depth even if everyone is ready at once.
pub fn wait_for_desk(turns: [Turn], now: Moment) -> Duration? {
  claim if every turn in turns { turn is :not_started | :handed_in(_) } { result is none }

  desks = turns.count(turn => turn is :handed_in(_))
  freed = turns.filter_map(turn => turn.desk_kept_until()).filter(at => at > now).sorted()
  (try freed.get(freed.size - desks)) - now
}

// Picks one of `count` versions, numbered from the oldest. Each is likelier than the one before,
// since a tree in which everyone copied the original would leave nothing to work out.
pub fn draw_exemplar(count: Size, edit rng: Rng) -> Int {
  rng.weighted(List.filled_by(count, age => F64(age + 1))) else panic("there's always the original")
}
