// A player's turn at the desk: waiting, reading, writing, and then waiting again.
import icons { Icon }
import ../../src/copying
import ../../src/overview { Desk }
import ./countdown { countdown }
import ./look { TimeCheck, look_timer }
import ./manuscript { ManuscriptQuote }
import ./reading_view { Reading }
import ./writing_view { Writing }

pub view PlayerDesk(code: Str, round: Int, desk: Desk, look_seconds: Int) {
  live timer = look_timer(code, round, desk)

  match (desk, @timer.state) {
    (:waiting(for_desk), _) => <Waiting
      code={code}
      round={round}
      for_desk={for_desk else 0s}
      look_seconds={look_seconds}
    />
    (:reading(_, at_most), :not_begun | :loading) => {
      <TimeCheck code={code} round={round} at_most={at_most} on.timed={@timer.resume(value)}/>
      <Loading/>
    }
    (:reading(exemplar, _), :running(left)) => <Reading
      exemplar={exemplar}
      left={left}
      look_seconds={look_seconds}
      on.finish={@timer.end()}
    />
    (:reading(_, _), :over) | (:writing, _) => <Writing code={code} round={round}/>
    (:handed_in(text), _) => <HandedIn text={text}/>
  }
}

view Waiting(code: Str, round: Int, for_desk: Duration, look_seconds: Int) {
  live wait = countdown(for_desk)

  <section class="card stack notice">
    <Icon name={icons.eye} class="emblem"/>
    <h2>"You get one look"</h2>
    <p>
      "You'll see a short text for {look_seconds} seconds. It may be the original, or somebody's copy. Then it's gone for good, and you write it out from memory."
    </p>
    <p class="muted">"Take no notes. Honest mistakes are what make the game."</p>
    <button
      class="primary"
      disabled={@wait.seconds > 0}
      on.click={await Server.copying.look(code, round)}
    >
      "Show me the text"
    </button>
    if @wait.seconds > 0 {
      <p class="alert">
        "Every desk is taken. One will be free within {@wait.seconds.with_noun("second", "seconds")}."
      </p>
    }
  </section>
}

view Loading() {
  <section class="card stack notice">
    <Icon name={icons.eye} class="emblem"/>
    <h2 role="status">"Loading the text…"</h2>
    <p class="muted">"Your look's clock is running. If nothing happens, reload the page."</p>
  </section>
}

view HandedIn(text: Str) {
  <section class="card stack notice">
    <Icon name={icons.feather} class="emblem"/>
    <h2>"Your copy is in"</h2>
    <ManuscriptQuote text={text}/>
    <p class="muted">
      "Someone may be copying it right now. When the setter ends the copying, all the versions will appear here."
    </p>
  </section>
}
