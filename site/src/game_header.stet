// A game's title, round and phase, with the setter's button for the reveal.
import icons { Icon }
import widgets/dialog
import ../../src/overview { Overview, Person }
import ../../src/results

pub view GameHeader(game: Overview) {
  <header>
    <hgroup>
      <h1>{game.schedule.title}</h1>
      <p class="round">
        "Round {game.round}, set by {game.schedule.rounds[game.round - 1].setter}"
      </p>
      <ol class="phases" aria-label="Phases">
        <li aria-current={if game.stage is :copying(_) { "step" }}>
          "Copy from memory"
        </li>
        <li aria-current={if game.stage is :guessing(_) { "step" }}>
          "Trace the tree"
        </li>
        <li aria-current={if game.stage is :revealed(_) { "step" }}>
          "The reveal"
        </li>
      </ol>
    </hgroup>
    if game.schedule.rounds.size > 1 {
      <a class="button end" href="/games/{game.code}/totals"><Icon name={icons.trophy}/>"Totals"</a>
    }
    if game.stage is :guessing(_) {
      <RevealControls
        code={game.code}
        round={game.round}
        people={game.people}
        is_setter={game.is_setter}
      />
    }
  </header>
}

view RevealControls(code: Str, round: Int, people: [Person], is_setter: Bool) {
  live players = people.count(person => not person.is_setter)
  live unfinished = people.count(person => person.progress == :working)

  fn reveal_truth() {
    not_done = @unfinished
    warning = if not_done > 0 {
      "{not_done.with_noun("player isn't", "players aren't")} done yet. "
    } else {
      ""
    }

    detail = "{warning}Nobody can change their tree afterward."
    if await dialog.confirm(
      "Reveal the true tree?",
      detail: detail,
      accept: "Reveal it",
      decline: "Wait",
    ) {
      await Server.results.reveal_truth(code, round, not_done)
    }
  }

  <div class="row">
    <span class="muted" role="status">"Players done: {@players - @unfinished} of {@players}"</span>
    if is_setter {
      <button class.primary={@unfinished == 0} on.click={await reveal_truth()}>
        "Reveal the true tree"
      </button>
    }
  </div>
}
