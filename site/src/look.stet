// The timing of a player's look, as their page keeps it. The text has to go as soon as the look is
// over, even if the server can't be reached.
import json { Json }
import storage
import ../../src/copying
import ../../src/overview { Desk }
import ./browser_key { browser_key }
import ./countdown { countdown }

// Where a look stands. It's `loading` while the page doesn't know how much of it is left, and
// `left` is what there was when the page found out.
pub type LookState = not_begun | loading | running(left: Duration) | over

// When each look ends by this device's clock, by its round's `browser_key`. Back draws a screen
// from the last reply that it had, which would otherwise show the text with the clock wound back.
var deadlines = Map<Text, Moment>()

// The `browser_key` of each round whose look has ended in this browser. The server may not have
// heard yet, and would then send the text again to a reload or to another tab.
data EndedLooks { keys: List<Text> = [] }

EndedLooks is Json { keys as "codes" }

live ended_looks = storage.slot("ended_looks", EndedLooks {}, shows_notice: false)

// Follows the look of a player whom the server puts at `desk`.
pub helper look_timer(code: Str, round: Int, desk: Desk) {
  live key = browser_key(code, round)

  // The reply that a screen opens with can come long before the scripts, so it can't time a look.
  // That also keeps the text out of any page that the server draws.
  var timed: LookState = if desk is :reading(_, _) and not @deadlines.has(@key) {
    :loading
  } else {
    timed_by(desk, @key)
  }

  // Only a running look reads storage. Otherwise a browser that has anything stored would hide the
  // page that the server drew.
  pub live state: LookState = if @timed is :running(_) and @ended_looks.value.keys.has(@key) {
    :over
  } else {
    @timed
  }

  // Only the first reply of a look is used, so that a late one can't wind its clock back.
  task begin {
    run while @timed is :not_begun and desk is not :waiting(_)

    @timed = timed_by(desk, @key)
  }

  task remember_deadline {
    restart on @timed

    match @timed {
      :running(left) => @deadlines[@key] = Clock.now() + left
      :over => @deadlines[@key] = Clock.now()
      :not_begun | :loading => {}
    }
  }

  // A call gives up in a long outage, but the player's other devices depend on this one.
  task put_away {
    run while @state is :over and desk is :reading(_, _)

    loop {
      await Server.copying.put_away(code, round) catch failure {
        if failure.kind is not :unreachable | :uncertain { fail failure }
        await sleep(2s)
        continue
      }

      return
    }
  }

  pub fn resume(left: Duration) { @timed = with_time_left(left) }

  pub fn end() {
    ended = copy @key
    @ended_looks.change(it => it.keys.push(ended))
  }
}

// What the server's reply says, unless this page already knows that there's less time left.
fn timed_by(desk: Desk, key: Str) -> LookState {
  match (desk, @deadlines.get(key)) {
    (:waiting(_), _) => :not_begun
    (:reading(_, left), some(deadline)) => with_time_left(min(left, deadline - Clock.now()))
    (:reading(_, left), none) => with_time_left(left)
    (:writing | :handed_in(_), _) => :over
  }
}

fn with_time_left(left: Duration) -> LookState {
  if left > 0s { :running(left) } else { :over }
}

// Finds out how much is left of a look that's loading. Any reply may be late, so the one that
// leaves least is best.
pub view TimeCheck(code: Str, round: Int, at_most: Duration, on.timed: Duration) {
  // If the server can't be reached, the player still gets to write once the look must be over.
  live clock = countdown(at_most, on.end: on.timed(0s))

  // It needn't report a failure, since the screen's own query meets the same one.
  task ask_server {
    loop {
      latest = await Server.overview.of(code, round) catch _ {
        await sleep(1s)
        continue
      }

      by_server = if latest.stage is :copying(:reading(_, left)) { left } else { 0s }
      on.timed(min(by_server, @clock.left))
      return
    }
  }
}
