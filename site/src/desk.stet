// A player's turn at the desk: waiting, reading, writing, and then waiting again.
import icons { Icon }
import json { Json }
import storage
import ../../share/limits
import ../../share/words
import ../../src/copying
import ../../src/overview { Desk }
import ./countdown { countdown }
import ./direction { direction_of }

// The name under which this browser keeps things for a round. Round 1's is the game's code, as it
// was before games had rounds.
fn key_of(code: Str, round: Int) -> Text {
  if round == 1 { code } else { "{code}/{round}" }
}

// When each look ends by this device's clock, by the round's key. Back draws a screen from the last
// reply that it had, which would otherwise show the text again with the clock wound back.
var look_ends = Map<Text, Moment>()

// The keys of the rounds whose text has been put away in this browser. The server may not have
// heard yet, and would then send the text again to a reload or to another tab.
data EndedLooks { codes: List<Text> = [] }

EndedLooks is Json

live ended_looks = storage.slot("ended_looks", EndedLooks {}, shows_notice: false)

// Each half-written copy, by the round's key. A slot is one account's own, and a sign-out erases
// it.
data Drafts { texts: Map<Text, Text> = Map() }

Drafts is Json

live drafts = storage.slot("drafts", Drafts {}, shows_notice: false)

// Stet keeps typing too, and quotes it in a notice if that's not what the field then holds. It
// leaves a field alone if that says `data-never-store` and is tied to a var at the top of a file.
var in_field = ""

fn keep_draft(key: Text, text: Text) { @drafts.change(it => it.texts[key] = copy text) }

fn drop_draft(code: Str, round: Int) {
  key = key_of(code, round)
  if @drafts.value.texts.has(key) {
    @drafts.change(it => { _ = it.texts.swap_remove(key) })
  }
}

pub fn drop_drafts_through(code: Str, last_round: Int) {
  for round in 1..=last_round { drop_draft(code, round) }
}

fn time_left(key: Str, by_server: Duration) -> Duration {
  ends = @look_ends.get(key) else return by_server
  max(0s, min(by_server, ends - Clock.now()))
}

pub view PlayerDesk(code: Str, round: Int, desk: Desk, look_seconds: Int) {
  var opened_during_look = desk is :reading(_, _)

  match desk {
    :waiting(for_desk) => <Waiting
      code={code}
      round={round}
      for_desk={for_desk else 0s}
      look_seconds={look_seconds}
    />
    :handed_in(text) => <HandedIn text={text}/>
    :reading(_, _) | :writing => <AtWork
      code={code}
      round={round}
      desk={desk}
      look_seconds={look_seconds}
      may_be_old={@opened_during_look}
    />
  }
}

// The text goes as soon as the look is over, even if the server can't be reached.
//
// The reply that a screen opens with `may_be_old`, since it can come long before the scripts. The
// page then asks how much of the look is left, and shows no text until it knows. So the text is
// never in a page that the server draws.
view AtWork(code: Str, round: Int, desk: Desk, look_seconds: Int, may_be_old: Bool) {
  var look: Duration? = match desk {
    :reading(_, _) if may_be_old and not @look_ends.has(key_of(code, round)) => none
    :reading(_, left) => time_left(key_of(code, round), left)
    else => 0s
  }

  // Storage isn't read until then, or a browser that has any would hide the page that's loading.
  live is_over =
    @look is some(left) and (left == 0s or @ended_looks.value.codes.has(key_of(code, round)))

  task remember_end {
    restart on @look

    if @look is some(left) { @look_ends[key_of(code, round)] = Clock.now() + left }
  }

  // A call gives up in a long outage, but the player's other devices depend on this one.
  task tell_server {
    run while @is_over and desk is :reading(_, _)

    loop {
      await Server.copying.put_away(code, round) catch failure {
        if failure.kind is not :unreachable | :uncertain { fail failure }
        await sleep(2s)
        continue
      }

      return
    }
  }

  fn put_away() {
    ended = key_of(code, round)
    @ended_looks.change(it => it.codes.push(ended))
  }

  if desk is :reading(exemplar, at_most) and not @is_over {
    if @look is some(left) {
      <Reading exemplar={exemplar} left={left} look_seconds={look_seconds} on.finish={put_away()}/>
    } else {
      <Loading code={code} round={round} at_most={at_most} on.timed={@look = value}/>
    }
  } else {
    <Writing code={code} round={round}/>
  }
}

view Waiting(code: Str, round: Int, for_desk: Duration, look_seconds: Int) {
  live wait = countdown(for_desk)

  <section class="card stack notice">
    <Icon name={icons.eye} class="emblem"/>
    <h2>"You get one look"</h2>
    <p>
      "You'll see a short text for {look_seconds} seconds. It may be the original, or somebody's copy. Then it's gone for good, and you write it out from memory."
    </p>
    <p class="muted">"Take no notes. Honest mistakes are what make the game."</p>
    <button
      class="primary"
      disabled={@wait.seconds > 0}
      on.click={await Server.copying.look(code, round)}
    >
      "Show me the text"
    </button>
    if @wait.seconds > 0 {
      <p class="alert">
        "Every desk is taken. One will be free within {@wait.seconds.with_noun("second", "seconds")}."
      </p>
    }
  </section>
}

// Finds out how much of a look is left. Any reply may be late, so the one that leaves least is
// best.
view Loading(code: Str, round: Int, at_most: Duration, on.timed: Duration) {
  // If the server can't be reached, the player still gets to write once the look must be over.
  live clock = countdown(at_most, on.end: on.timed(0s))

  // It needn't report a failure, since the screen's own query meets the same one.
  task ask_server {
    loop {
      latest = await Server.overview.of(code, round) catch _ {
        await sleep(1s)
        continue
      }

      by_server = if latest.stage is :copying(:reading(_, left)) { left } else { 0s }
      on.timed(min(by_server, @clock.left))
      return
    }
  }

  <section class="card stack notice">
    <Icon name={icons.eye} class="emblem"/>
    <h2 role="status">"Loading the text…"</h2>
    <p class="muted">"Your look's clock is running. If nothing happens, reload the page."</p>
  </section>
}

view Reading(exemplar: Str, left: Duration, look_seconds: Int, on.finish) {
  live clock = countdown(left, on.end: on.finish())

  <section class="card stack desk">
    <div class="row">
      <h2>"Read it well"</h2>
      <span class="clock end" class.danger={@clock.seconds <= 5} role="timer">
        "{@clock.seconds} s"
      </span>
    </div>
    <progress aria-label="Time left" max={look_seconds * 1_000} value={@clock.left.ms()}></progress>
    <p class="manuscript exemplar" dir={direction_of(exemplar)} on.copy.prevent={}>{exemplar}</p>
    <PutAwayButton on.press={on.finish()}/>
  </section>
}

// It may appear under the finger that asked for the text, so at first it takes no presses.
view PutAwayButton(on.press) {
  live pause = countdown(2s)
  live is_too_soon = @pause.left > 0s

  // A browser clicks for a pointer that went down too soon, if it's held until the pause is over.
  var went_down_too_soon = false

  <button
    class="primary"
    disabled={@is_too_soon}
    on.pointerdown={@went_down_too_soon = @is_too_soon}
    on.click={
      is_by_pointer = event.click_count > 0
      if not (is_by_pointer and @went_down_too_soon) { on.press() }
    }
  >
    "I have it. Put it away"
  </button>
}

view Writing(code: Str, round: Int) {
  live draft = @drafts.value.texts.get(key_of(code, round)) else ""
  live word_count = words.count_in(@draft)

  task show_draft {
    restart on @draft

    @in_field = @draft
  }

  <form
    class="card desk"
    on.submit={
      // If the network was down when the text was put away, the server hasn't heard of that yet.
      await Server.copying.put_away(code, round)
      await Server.copying.hand_in(code, round, form)
      drop_draft(code, round)
    }
  >
    <h2>"Now write it from memory"</h2>
    <div>
      <textarea
        class="manuscript"
        dir={direction_of(@in_field)}
        name="text"
        aria-label="Your copy"
        value={edit @in_field}
        on.input={keep_draft(key_of(code, round), value)}
        data-never-store=""
        spellcheck="false"
        autocomplete="off"
        required
        autofocus
      ></textarea>
    </div>
    <div class="row">
      <small class="muted" class.danger={@word_count > limits.max_copy_words}>
        "{@word_count.with_noun("word", "words")}. Capitals and punctuation don't count."
      </small>
      <button class="primary end">"Hand in my copy"</button>
    </div>
  </form>
}

view HandedIn(text: Str) {
  <section class="card stack notice">
    <Icon name={icons.feather} class="emblem"/>
    <h2>"Your copy is in"</h2>
    <blockquote class="manuscript" dir={direction_of(text)}>{text}</blockquote>
    <p class="muted">
      "Someone may be copying it right now. When the setter ends the copying, all the versions will appear here."
    </p>
  </section>
}
