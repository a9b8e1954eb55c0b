// A passage or a copy, wherever it's shown or typed. Each runs in its own direction.
import ./direction { direction_of }

pub view Manuscript(text: Str, ...p) {<p class="manuscript" dir={direction_of(text)} ...>{text}</p>}

pub view ManuscriptQuote(text: Str) {
  <blockquote class="manuscript" dir={direction_of(text)}>{text}</blockquote>
}

// `text` is what the field holds. The caller ties it to their var with `value`, since Stet keeps
// typing differently for a field that's tied through an `edit` parameter.
pub view ManuscriptField(text: Str, ...textarea) {
  <textarea class="manuscript" dir={direction_of(text)} ...></textarea>
}
