// What the host sees while the others copy.
import ../../src/overview { Person }

pub view HostDesk(passage: Str, people: [Person]) {
  live players = people.count(person => not person.is_host)
  live copies = people.count(person => person.progress == :done)

  <section class="card stack">
    <h2>"The copying is under way"</h2>
    if @players == 0 {
      <p class="muted">
        "Nobody has joined yet. Give your copyists the code, or send them a link."
      </p>
    } else {
      <p role="status">"Copies handed in: {@copies} of {@players}"</p>
      <progress aria-label="Copies handed in" max={@players} value={@copies}></progress>
    }
  </section>

  // It's folded away, since a host's screen is often the one that everybody can see.
  <details class="card">
    <summary>"Your passage, which the copyists mustn't see"</summary>
    <p class="manuscript">{passage}</p>
  </details>
}
