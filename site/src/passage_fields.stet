// The fields in which a setter gives a round's passage, and the time to read it.
import widgets/dialog
import ../../share/limits
import ../../share/words
import ./manuscript { ManuscriptField }
import ./passages { passages }

pub view PassageFields() {
  var passage = ""
  var suggested: Int? = none
  live word_count = words.count_in(@passage)
  live is_public = passages.map(words.keys_of).has(words.keys_of(@passage))

  fn suggest() {
    is_own = not @passage.is_blank() and not passages.has(@passage)
    if is_own
        and not await dialog.confirm(
          "Replace your passage?",
          detail: "What you've written will be lost.",
          accept: "Replace it",
          decline: "Keep mine",
        ) {
      return
    }

    next = if @suggested is some(last) { last + 1 } else { Random.below(passages.size) }
    @suggested = next % passages.size
    @passage = passages[next % passages.size]
  }

  <div>
    <label>
      "Passage"
      <ManuscriptField text={@passage} name="passage" value={edit @passage} required/>
    </label>
  </div>
  if @is_public {
    <p class="alert warning" role="status">
      "Anyone can read the suggested passages. Write your own to keep it secret."
    </p>
  }
  <div class="row">
    <small class="word-count muted" class.danger={@word_count > limits.max_passage_words}>
      "{@word_count.with_noun("word", "words")}. Between 25 and 45 plays best."
    </small>
    <button type="button" class="small end" on.click={await suggest()}>"Suggest a passage"</button>
  </div>
  <label>
    "Time to read it"
    <select name="look_seconds" value="30">
      for seconds in [10, 20, 30, 45, 60, 90, 120] {
        <option value="{seconds}">"{seconds} seconds"</option>
      }
    </select>
  </label>
}
