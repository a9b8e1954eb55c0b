// The form in which a player writes their copy from memory.
import ../../share/limits
import ../../share/words
import ../../src/copying
import ./drafts { draft_for, drop_draft, keep_draft }
import ./manuscript { ManuscriptField }

// Stet keeps typing too, and quotes it in a notice if that's not what the field then holds. It
// leaves a field alone if that says `data-never-store` and is tied to a var at the top of a file.
var in_field = ""

pub view Writing(code: Str, round: Int) {
  live draft = draft_for(code, round)
  live word_count = words.count_in(@draft)

  task show_draft {
    restart on @draft

    @in_field = @draft
  }

  <form
    class="card desk"
    on.submit={
      // If the network was down when the text was put away, the server hasn't heard of that yet.
      await Server.copying.put_away(code, round)
      await Server.copying.hand_in(code, round, form)
      drop_draft(code, round)
    }
  >
    <h2>"Now write it from memory"</h2>
    <div>
      <ManuscriptField
        text={@in_field}
        name="text"
        aria-label="Your copy"
        value={edit @in_field}
        on.input={keep_draft(code, round, value)}
        data-never-store=""
        spellcheck="false"
        autocomplete="off"
        required
        autofocus
      />
    </div>
    <div class="row">
      <small class="muted" class.danger={@word_count > limits.max_copy_words}>
        "{@word_count.with_noun("word", "words")}. Capitals and punctuation don't count."
      </small>
      <button class="primary end">"Hand in my copy"</button>
    </div>
  </form>
}
