// What the setter sees while the others copy.
import widgets/dialog
import ../../share/limits
import ../../src/lineup
import ../../src/overview { Person }
import ./manuscript { Manuscript }

// `left_behind` is how many more copies there are, by people who have left the game.
pub view SetterDesk(code: Str, round: Int, passage: Str, people: [Person], left_behind: Int) {
  live players = people.count(person => not person.is_setter)
  live copies = people.count(person => person.progress == :done)
  live has_enough = @copies + left_behind >= limits.min_copies

  fn end_copying() {
    unfinished = @players - @copies
    detail = "{unfinished.with_noun("player hasn't", "players haven't")} handed in a copy. They can still propose a tree."
    if unfinished == 0
        or await dialog.confirm(
          "End the copying?",
          detail: detail,
          accept: "End it now",
          decline: "Wait",
        ) {
      await Server.lineup.end_copying(code, round, unfinished)
    }
  }

  <section class="card stack">
    <h2>"The copying is under way"</h2>
    if @players == 0 {
      <p class="muted">
        if left_behind > 0 { "Your copyists have all left. " } else { "Nobody has joined yet. " }
        "Give your copyists the code, or send them a link."
      </p>
    } else {
      <p role="status">"Copies handed in: {@copies} of {@players}"</p>
      <progress aria-label="Copies handed in" max={@players} value={@copies}></progress>
    }
    if left_behind > 0 {
      <p class="muted">
        "{left_behind.with_noun("copy by someone who has left", "copies by people who have left")} will be lined up too."
      </p>
    }
    <div class="row">
      <button class="primary" disabled={not @has_enough} on.click={await end_copying()}>
        "End the copying"
      </button>
      <small class="muted">
        if not @has_enough {
          "It takes at least two copies."
        } else {
          "Everyone will then see all the versions, without names."
        }
      </small>
    </div>
  </section>

  // It's folded away, since a setter's screen is often the one that everybody can see.
  <details class="card">
    <summary>"Your passage, which the copyists mustn't see"</summary>
    <Manuscript text={passage}/>
  </details>
}
