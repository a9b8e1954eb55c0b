// Lists the changes among some steps, as in "grey → gray, + old, − half". Each word is set apart,
// or two that run right to left would change places around the arrow.
import ../../share/edits { Step }

pub view Changes(steps: [Step]) {
  <ul class="changes">
    for i, step in steps key i {
      match step {
        :replace(from, to) => <li class="replaced"><bdi>{from}</bdi>" → "<bdi>{to}</bdi></li>
        :insert(word) => <li class="inserted">"+ "<bdi>{word}</bdi></li>
        :delete(word) => <li class="deleted">"− "<bdi>{word}</bdi></li>
        :keep(_) => continue
      }
    }
  </ul>
}
