// Which way texts, changes and the lineup run on the screen. These measure where words are drawn.
import test_tabs { BrowserTab, css, open_blank_tab }
import server/scenarios { becomes_true }
import ./games
import ./main { play }
import ./results
import ./support/accounts { joined }
import ./support/moves { copy_all, hosted, original, seated }
import ./support/screens { put_text_away }

const cat = "החתול השחור אכל דג גדול בבוקר"
const dog = "הכלב השחור אכל דג גדול בבוקר"

// What the matches say, as they're drawn from left to right.
fn from_left(tab: BrowserTab, selector: Str) -> List<Text> {
  (texts, boxes) = (tab.texts(css(selector)), tab.bounding_boxes(css(selector)))
  List.filled_by(texts.size, i => i).sorted_by(i => boxes[i].x).map(i => copy texts[i])
}

fn row_from_left(tab: BrowserTab, letter: Str) -> List<Text> {
  from_left(tab, "#aligned [data-version='{letter}'] td:not(.rest)")
}

// The arrow is "→", so its tail is at the word on the left.
fn expect_arrow(tab: BrowserTab, within: Str, from: Str, to: Str) {
  expect tab.texts(css("{within} .replaced")) == ["{from} → {to}"]
  [tail, head] = tab.bounding_boxes(css("{within} .replaced > *")) else panic("it has two words")
  expect tail.x + tail.width < head.x
}

test "a Hebrew lineup starts on the right, and its change points from the cat to the dog"
    with scenarios, test_tabs {
  play(() => {
    (hal, code) = hosted(passage: cat)
    players = [seated("ann", code), seated("bo", code)]
    letter = copy_all(code, 1, hal, players, written: [dog, cat])[0].letter
    open_blank_tab(browser: hal.name).set_language(each("he", "en-US"))
    tab = hal.open_tab("/games/{code}")
    tab.type("Parent of {letter}", "the original")
    expect tab.texts(css("[data-choice='{letter}'] .cost")) == ["1 change"]
    for listed_in in ["data-choice", "data-descent"] {
      expect row_from_left(tab, "Ω") == ["בבוקר", "גדול", "דג", "אכל", "השחור", "החתול"]
      expect row_from_left(tab, letter) == ["בבוקר", "גדול", "דג", "אכל", "השחור", "הכלב"]
      expect_arrow(tab, "[{listed_in}='{letter}']", "החתול", "הכלב")
      if listed_in == "data-choice" { hal.send(Server.results.reveal_truth(code, 1, 2)) }
      expect becomes_true(5s, () => tab.is_visible("How the passage came down"))
    }
  })
}

test "a Hebrew word in an English passage turns neither its row nor its arrow"
    with scenarios, test_tabs {
  play(() => {
    (passage, changed) = ("We said שלום to the keeper", "We said תודה to the keeper")
    (hal, code) = hosted(passage: passage)
    players = [seated("ann", code), seated("bo", code)]
    letter = copy_all(code, 1, hal, players, written: [changed, passage])[0].letter
    tab = hal.open_tab("/games/{code}")
    tab.type("Parent of {letter}", "the original")
    expect row_from_left(tab, "Ω") == ["We", "said", "שלום", "to", "the", "keeper"]
    expect row_from_left(tab, letter) == ["We", "said", "תודה", "to", "the", "keeper"]
    expect_arrow(tab, "[data-choice='{letter}']", "שלום", "תודה")
  })
}

// A copy changes just one word of its passage, `from`, to `to`. Their directions are given by hand.
table Sample      | passage: Str                                    | from: Str             | to: Str | passage_runs: Str | copy_runs: Str {
  hebrew          | "החתול השחור אכל דג גדול"                       | "דג"                  | "עוף"   | "rtl"             | "rtl"
  arabic          | "أكل القط الأسود سمكة كبيرة"                    | "القط"                | "الكلب" | "rtl"             | "rtl"
  turns_english   | "שלום said the old keeper"                      | "שלום"                | "Hello" | "rtl"             | "ltr"
  turns_hebrew    | "Hello אמר השומר הזקן לנו"                      | "Hello"               | "שלום"  | "ltr"             | "rtl"
  number_first    | "12 חתולים אכלו דג גדול"                        | "12"                  | "13"    | "rtl"             | "rtl"
  no_letter       | "١؟ ٢ ٣ ٤ ٥"                                    | "٣"                   | "٧"     | "ltr"             | "ltr"
  hidden_controls | "\u{200f}We met the o\u{2069}\u{202e}ld keeper" | "o\u{2069}\u{202e}ld" | "new"   | "ltr"             | "ltr"
}

// The screen has this many whole texts, in fields or not, and each runs its own way.
fn expect_whole_texts(tab: BrowserTab, selector: Str, directions: [Str]) {
  for direction in ["ltr", "rtl"] {
    expect tab.count(css("{selector}:dir({direction})")) == directions.count(it => it == direction)
  }
}

test "on every screen of a round, each text, row and change reads the way that it was written"
    with scenarios, test_tabs {
  set_time_limit(2m)
  play(() => {
    sample = each(Sample.all)
    (passage, from, to) = (sample.passage, sample.from, sample.to)
    (passage_runs, copy_runs) = (sample.passage_runs, sample.copy_runs)
    changed = passage.replace(from, to)

    hal = joined("hal")
    hals = hal.open_tab("/host")
    hals.type("Name of the game", "Friday")
    hals.type("Passage", passage)
    expect_whole_texts(hals, ".manuscript", [passage_runs])
    hals.click("Start the game")
    expect_whole_texts(hals, ".manuscript", [passage_runs])

    code = hal.send(Server.games.mine())[0].code
    anns = seated("ann", code).open_tab("/games/{code}")
    anns.click("Show me the text")
    expect_whole_texts(anns, ".manuscript", [passage_runs])
    put_text_away(anns)
    expect_whole_texts(anns, ".manuscript", ["ltr"])
    anns.type("Your copy", changed)
    expect_whole_texts(anns, ".manuscript", [copy_runs])
    anns.click("Hand in my copy")
    expect_whole_texts(anns, ".manuscript", [copy_runs])

    _ = copy_all(code, 1, hal, [seated("bo", code)], written: [changed])
    hals.reload()
    hals.type("Parent of A", "the original")
    expect_arrow(hals, "[data-choice='A']", from, to)
    hals.click("Shared mistakes")
    expect_arrow(hals, ".families", from, to)
    hals.click("One by one")
    expect_whole_texts(hals, ".whole", [passage_runs, copy_runs, copy_runs])

    // The lineup goes by the original, whatever it's compared with.
    hals.click("Lined up")
    for base in ["the original", "A"] {
      hals.type("Compare with", base)
      for (letter, text) in [("Ω", Text(passage)), ("A", copy changed), ("B", copy changed)] {
        written = text.split(' ').list().map(word => Text(word))
        expect row_from_left(hals, letter)
          == if passage_runs == "rtl" { written.reversed() } else { written }
        expect column_edges(hals, letter) == column_edges(hals, "Ω")
      }
    }

    hal.send(Server.results.reveal_truth(code, 1, 2))
    hals.reload()
    expect_whole_texts(hals, ".manuscript", [passage_runs, copy_runs, copy_runs])
    expect_arrow(hals, ".descent > :nth-child(2)", from, to)
  })
}

fn column_edges(tab: BrowserTab, letter: Str) -> List<F64> {
  tab.bounding_boxes(css("#aligned [data-version='{letter}'] td")).map(box => box.x)
}
