// A player's turn at the desk: waiting, reading, writing, and then waiting again.
import icons { Icon }
import json { Json }
import storage
import ../../src/copying
import ../../src/overview { Desk }
import ./browser_key { browser_key }
import ./countdown { countdown }
import ./direction { direction_of }
import ./writing_view { Writing }

// When each look ends by this device's clock, by the round's key. Back draws a screen from the last
// reply that it had, which would otherwise show the text again with the clock wound back.
var look_ends = Map<Text, Moment>()

// The keys of the rounds whose text has been put away in this browser. The server may not have
// heard yet, and would then send the text again to a reload or to another tab.
data EndedLooks { codes: List<Text> = [] }

EndedLooks is Json

live ended_looks = storage.slot("ended_looks", EndedLooks {}, shows_notice: false)

fn time_left(key: Str, by_server: Duration) -> Duration {
  ends = @look_ends.get(key) else return by_server
  max(0s, min(by_server, ends - Clock.now()))
}

pub view PlayerDesk(code: Str, round: Int, desk: Desk, look_seconds: Int) {
  var opened_during_look = desk is :reading(_, _)

  match desk {
    :waiting(for_desk) => <Waiting
      code={code}
      round={round}
      for_desk={for_desk else 0s}
      look_seconds={look_seconds}
    />
    :handed_in(text) => <HandedIn text={text}/>
    :reading(_, _) | :writing => <AtWork
      code={code}
      round={round}
      desk={desk}
      look_seconds={look_seconds}
      may_be_old={@opened_during_look}
    />
  }
}

// The text goes as soon as the look is over, even if the server can't be reached.
//
// The reply that a screen opens with `may_be_old`, since it can come long before the scripts. The
// page then asks how much of the look is left, and shows no text until it knows. So the text is
// never in a page that the server draws.
view AtWork(code: Str, round: Int, desk: Desk, look_seconds: Int, may_be_old: Bool) {
  var look: Duration? = match desk {
    :reading(_, _) if may_be_old and not @look_ends.has(browser_key(code, round)) => none
    :reading(_, left) => time_left(browser_key(code, round), left)
    else => 0s
  }

  // Storage isn't read until then, or a browser that has any would hide the page that's loading.
  live is_over =
    @look is some(left) and (left == 0s or @ended_looks.value.codes.has(browser_key(code, round)))

  task remember_end {
    restart on @look

    if @look is some(left) { @look_ends[browser_key(code, round)] = Clock.now() + left }
  }

  // A call gives up in a long outage, but the player's other devices depend on this one.
  task tell_server {
    run while @is_over and desk is :reading(_, _)

    loop {
      await Server.copying.put_away(code, round) catch failure {
        if failure.kind is not :unreachable | :uncertain { fail failure }
        await sleep(2s)
        continue
      }

      return
    }
  }

  fn put_away() {
    ended = browser_key(code, round)
    @ended_looks.change(it => it.codes.push(ended))
  }

  if desk is :reading(exemplar, at_most) and not @is_over {
    if @look is some(left) {
      <Reading exemplar={exemplar} left={left} look_seconds={look_seconds} on.finish={put_away()}/>
    } else {
      <Loading code={code} round={round} at_most={at_most} on.timed={@look = value}/>
    }
  } else {
    <Writing code={code} round={round}/>
  }
}

view Waiting(code: Str, round: Int, for_desk: Duration, look_seconds: Int) {
  live wait = countdown(for_desk)

  <section class="card stack notice">
    <Icon name={icons.eye} class="emblem"/>
    <h2>"You get one look"</h2>
    <p>
      "You'll see a short text for {look_seconds} seconds. It may be the original, or somebody's copy. Then it's gone for good, and you write it out from memory."
    </p>
    <p class="muted">"Take no notes. Honest mistakes are what make the game."</p>
    <button
      class="primary"
      disabled={@wait.seconds > 0}
      on.click={await Server.copying.look(code, round)}
    >
      "Show me the text"
    </button>
    if @wait.seconds > 0 {
      <p class="alert">
        "Every desk is taken. One will be free within {@wait.seconds.with_noun("second", "seconds")}."
      </p>
    }
  </section>
}

// Finds out how much of a look is left. Any reply may be late, so the one that leaves least is
// best.
view Loading(code: Str, round: Int, at_most: Duration, on.timed: Duration) {
  // If the server can't be reached, the player still gets to write once the look must be over.
  live clock = countdown(at_most, on.end: on.timed(0s))

  // It needn't report a failure, since the screen's own query meets the same one.
  task ask_server {
    loop {
      latest = await Server.overview.of(code, round) catch _ {
        await sleep(1s)
        continue
      }

      by_server = if latest.stage is :copying(:reading(_, left)) { left } else { 0s }
      on.timed(min(by_server, @clock.left))
      return
    }
  }

  <section class="card stack notice">
    <Icon name={icons.eye} class="emblem"/>
    <h2 role="status">"Loading the text…"</h2>
    <p class="muted">"Your look's clock is running. If nothing happens, reload the page."</p>
  </section>
}

view Reading(exemplar: Str, left: Duration, look_seconds: Int, on.finish) {
  live clock = countdown(left, on.end: on.finish())

  <section class="card stack desk">
    <div class="row">
      <h2>"Read it well"</h2>
      <span class="clock end" class.danger={@clock.seconds <= 5} role="timer">
        "{@clock.seconds} s"
      </span>
    </div>
    <progress aria-label="Time left" max={look_seconds * 1_000} value={@clock.left.ms()}></progress>
    <p class="manuscript exemplar" dir={direction_of(exemplar)} on.copy.prevent={}>{exemplar}</p>
    <PutAwayButton on.press={on.finish()}/>
  </section>
}

// It may appear under the finger that asked for the text, so at first it takes no presses.
view PutAwayButton(on.press) {
  live pause = countdown(2s)
  live is_too_soon = @pause.left > 0s

  // A browser clicks for a pointer that went down too soon, if it's held until the pause is over.
  var went_down_too_soon = false

  <button
    class="primary"
    disabled={@is_too_soon}
    on.pointerdown={@went_down_too_soon = @is_too_soon}
    on.click={
      is_by_pointer = event.click_count > 0
      if not (is_by_pointer and @went_down_too_soon) { on.press() }
    }
  >
    "I have it. Put it away"
  </button>
}

view HandedIn(text: Str) {
  <section class="card stack notice">
    <Icon name={icons.feather} class="emblem"/>
    <h2>"Your copy is in"</h2>
    <blockquote class="manuscript" dir={direction_of(text)}>{text}</blockquote>
    <p class="muted">
      "Someone may be copying it right now. When the setter ends the copying, all the versions will appear here."
    </p>
  </section>
}
