// Which way texts, changes and the lineup run on the screen. These measure where words are drawn.
import test_tabs { BrowserTab, css }
import server/scenarios { TestClient, becomes_true }
import ./account { joined }
import ./copying { take_turn }
import ./games { seated }
import ./lineup { texts_of }
import ./main { play }
import ./results
import ./state { CopyText, Passage }

const cat = "החתול השחור אכל דג גדול בבוקר"
const dog = "הכלב השחור אכל דג גדול בבוקר"

// Ann reads the passage and hands in `anns_copy`, which has this `letter`. Bo hands in the passage.
data Copied { code: Text, hal: TestClient, letter: Text }

fn copied(passage: Passage, anns_copy: CopyText) -> Copied {
  hal = joined("hal")
  code = hal.send(Server.games.host("Friday", passage, 30))
  _ = take_turn(seated("ann", code), code, anns_copy)
  _ = take_turn(seated("bo", code), code, passage)
  hal.send(Server.lineup.end_copying(code, 1, 0))
  Copied { code, hal, letter: if texts_of(hal, code)[1] == anns_copy { "A" } else { "B" } }
}

// What the matches say, as they're drawn from left to right.
fn from_left(tab: BrowserTab, selector: Str) -> List<Text> {
  (texts, boxes) = (tab.texts(css(selector)), tab.bounding_boxes(css(selector)))
  List.filled_by(texts.size, i => i).sorted_by(i => boxes[i].x).map(i => copy texts[i])
}

fn row_from_left(tab: BrowserTab, letter: Str) -> List<Text> {
  from_left(tab, "#aligned [data-version='{letter}'] td:not(.rest)")
}

// The arrow is "→", so its tail is at the word on the left.
fn expect_arrow(tab: BrowserTab, within: Str, from: Str, to: Str) {
  expect tab.texts(css("{within} .replaced")) == ["{from} → {to}"]
  expect from_left(tab, "{within} .replaced > *") == [from, to]
}

test "a Hebrew lineup starts on the right, and its change points from the cat to the dog"
    with scenarios, test_tabs {
  play(() => {
    Copied { code, hal, letter } = copied(cat, dog)
    tab = hal.open_tab("/games/{code}")
    tab.type("Parent of {letter}", "the original")
    expect tab.texts(css("[data-choice='{letter}'] .cost")) == ["1 change"]
    for listed_in in ["data-choice", "data-descent"] {
      expect row_from_left(tab, "Ω") == ["בבוקר", "גדול", "דג", "אכל", "השחור", "החתול"]
      expect row_from_left(tab, letter) == ["בבוקר", "גדול", "דג", "אכל", "השחור", "הכלב"]
      expect_arrow(tab, "[{listed_in}='{letter}']", "החתול", "הכלב")
      if listed_in == "data-choice" { hal.send(Server.results.reveal_truth(code, 1, 2)) }
      expect becomes_true(5s, () => tab.is_visible("How the passage came down"))
    }
  })
}

test "a Hebrew word in an English passage turns neither its row nor its arrow"
    with scenarios, test_tabs {
  play(() => {
    Copied { code, hal, letter } =
      copied("We said שלום to the keeper", "We said תודה to the keeper")
    tab = hal.open_tab("/games/{code}")
    tab.type("Parent of {letter}", "the original")
    expect row_from_left(tab, "Ω") == ["We", "said", "שלום", "to", "the", "keeper"]
    expect row_from_left(tab, letter) == ["We", "said", "תודה", "to", "the", "keeper"]
    expect_arrow(tab, "[data-choice='{letter}']", "שלום", "תודה")
  })
}
