// The text that a player has to copy, with the time that they have left to read it.
import ./countdown { countdown }
import ./manuscript { Manuscript }

pub view Reading(exemplar: Str, left: Duration, look_seconds: Int, on.finish) {
  live clock = countdown(left, on.end: on.finish())

  <section class="card stack desk">
    <div class="row">
      <h2>"Read it well"</h2>
      <span class="clock end" class.danger={@clock.seconds <= 5} role="timer">
        "{@clock.seconds} s"
      </span>
    </div>
    <progress aria-label="Time left" max={look_seconds * 1_000} value={@clock.left.ms()}></progress>
    <Manuscript text={exemplar} class="exemplar" on.copy.prevent={}/>
    <PutAwayButton on.press={on.finish()}/>
  </section>
}

// It may appear under the finger that asked for the text, so at first it takes no presses.
view PutAwayButton(on.press) {
  live pause = countdown(2s)
  live is_too_soon = @pause.left > 0s

  // A browser clicks for a pointer that went down too soon, if it's held until the pause is over.
  var went_down_too_soon = false

  <button
    class="primary"
    disabled={@is_too_soon}
    on.pointerdown={@went_down_too_soon = @is_too_soon}
    on.click={
      is_by_pointer = event.click_count > 0
      if not (is_by_pointer and @went_down_too_soon) { on.press() }
    }
  >
    "I have it. Put it away"
  </button>
}
