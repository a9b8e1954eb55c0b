// Lists the changes among some steps, as in "grey → gray, + old, − half".
import ../../share/edits { Step }

pub view Changes(steps: [Step]) {
  <ul class="changes">
    for i, step in steps key i {
      match step {
        :replace(from, to) => <li class="replaced">"{from} → {to}"</li>
        :insert(word) => <li class="inserted">"+ {word}"</li>
        :delete(word) => <li class="deleted">"− {word}"</li>
        :keep(_) => continue
      }
    }
  </ul>
}
