// What the setter sees while the others copy.
import widgets/dialog
import ../../share/limits
import ../../src/lineup
import ../../src/overview { Person }

pub view SetterDesk(code: Str, round: Int, passage: Str, people: [Person]) {
  live players = people.count(person => not person.is_setter)
  live copies = people.count(person => person.progress == :done)

  fn end_copying() {
    unfinished = @players - @copies
    detail = "{unfinished.with_noun("player hasn't", "players haven't")} handed in a copy. They can still propose a tree."
    if unfinished == 0
        or await dialog.confirm(
          "End the copying?",
          detail: detail,
          accept: "End it now",
          decline: "Wait",
        ) {
      await Server.lineup.end_copying(code, round, unfinished)
    }
  }

  <section class="card stack">
    <h2>"The copying is under way"</h2>
    if @players == 0 {
      <p class="muted">
        "Nobody has joined yet. Give your copyists the code, or send them a link."
      </p>
    } else {
      <p role="status">"Copies handed in: {@copies} of {@players}"</p>
      <progress aria-label="Copies handed in" max={@players} value={@copies}></progress>
    }
    <div class="row">
      <button class="primary" disabled={@copies < limits.min_copies} on.click={await end_copying()}>
        "End the copying"
      </button>
      <small class="muted">
        if @copies < limits.min_copies {
          "It takes at least two copies."
        } else {
          "Everyone will then see all the versions, without names."
        }
      </small>
    </div>
  </section>

  // It's folded away, since a setter's screen is often the one that everybody can see.
  <details class="card">
    <summary>"Your passage, which the copyists mustn't see"</summary>
    <p class="manuscript">{passage}</p>
  </details>
}
