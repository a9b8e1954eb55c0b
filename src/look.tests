// A look, on its player's screen: they get all of it unless they choose not to, and no more.
import test_server
import test_tabs { BoundingBox, BrowserTab, css }
import server/scenarios { TestClient, wait }
import ./copying
import ./main { play }
import ./support/moves { desk_of, hosted, seated }

const frost = "On the third night of the frost, the abbot's grey goose walked into the library, ate half a map of Flanders, and fell asleep behind the second volume of sermons."
const put_away_label = "I have it. Put it away"

fn middle_in_body(tab: BrowserTab, spot: BoundingBox) -> (F64, F64) {
  body = tab.bounding_box(css("body"))
  (spot.x + spot.width / 2.0 - body.x, spot.y + spot.height / 2.0 - body.y)
}

// Puts a finger on whatever is in the middle of `spot`.
fn touch(tab: BrowserTab, spot: BoundingBox) {
  (x, y) = middle_in_body(tab, spot)
  tab.finger_down(css("body"), x, y)
}

test "on a phone, a second tap where \"Show me the text\" was doesn't end the look"
    with scenarios, test_tabs {
  play(() => {
    (_, code) = hosted(passage: frost)
    tab = seated("ann", code).open_tab("/games/{code}")
    tab.resize(390, 800)
    (delay, gap) = each((0s, 600ms), (1s, 1.5s))
    if delay > 0s { tab.set_network(:late_reply(delay)) }

    spot = tab.bounding_box("Show me the text")
    for pause in [gap, 10s] {
      touch(tab, spot)
      tab.finger_up()
      wait(pause)
    }

    expect tab.is_visible(frost) and tab.bounding_box(put_away_label).overlaps(spot)
    tab.tap(put_away_label)
    expect tab.is_visible("Now write it from memory")
  })
}

test "a press a second after the text appears isn't carried out, then or later"
    with scenarios, test_tabs {
  play(() => {
    (_, code) = hosted(passage: frost)
    tab = seated("ann", code).open_tab("/games/{code}")
    tab.click("Show me the text")
    wait(1s)
    touch(tab, tab.bounding_box(put_away_label))
    tab.finger_up()
    wait(28s)
    expect tab.is_visible(frost)
    wait(1.1s)
    expect not tab.is_visible(frost) and tab.is_visible("Now write it from memory")
  })
}

// How the text comes to be on a screen.
type Arrival = asked_for | late_reply | reloaded | gone_back_to | other_device

// Returns as the text appears.
fn text_appears(ann: TestClient, code: Str, arrival: Arrival) -> BrowserTab {
  tab = ann.open_tab("/games/{code}")
  if arrival is :late_reply { tab.set_network(:late_reply(1s)) }
  if arrival is :other_device {
    ann.send(Server.copying.look(code, 1))
  } else {
    tab.click("Show me the text")
  }

  if arrival is :reloaded | :gone_back_to { wait(5s) }
  if arrival is :reloaded { tab.reload() }
  if arrival is :gone_back_to {
    tab.click("The Copyists' Family Tree")
    tab.back()
  }

  // `becomes_true` could notice it 0.4 seconds late.
  for _ in 0..250 {
    if tab.is_visible(frost) { return tab }
    wait(20ms)
  }

  panic("the text didn't appear")
}

type Tool = finger | mouse | enter | space

// Starts a press of the button, whether or not it's available. Tab passes over one that isn't.
fn Tool.go_down(self, tab: BrowserTab) {
  match self {
    :finger => touch(tab, tab.bounding_box(put_away_label))
    :mouse => {
      (x, y) = middle_in_body(tab, tab.bounding_box(put_away_label))
      tab.point_at(css("body"), x, y)
      tab.pointer_down()
    }
    :enter | :space => {
      tab.click(css(".exemplar"))
      tab.press("tab")
      tab.key_down(@name)
    }
  }
}

fn Tool.come_up(self, tab: BrowserTab) {
  match self {
    :finger => tab.finger_up()
    :mouse => tab.pointer_up()
    :enter | :space => tab.key_up(@name)
  }
}

// It begins within the first two seconds, and may be held until they're over.
data EarlyPress { tool: Tool, after: Duration, is_held: Bool }

fn expect_only_later_counts(arrival: Arrival, early: EarlyPress, later: Tool) {
  (_, code) = hosted(passage: frost)
  ann = seated("ann", code)
  tab = text_appears(ann, code, arrival)
  wait(early.after)
  looked_unavailable = tab.is_disabled(put_away_label)
  early.tool.go_down(tab)
  if not early.is_held { early.tool.come_up(tab) }
  wait(2s - early.after)
  if early.is_held { early.tool.come_up(tab) }

  expect tab.is_visible(frost) and desk_of(ann, code) is :reading(_, _)
  expect looked_unavailable and tab.is_enabled(put_away_label)
  later.go_down(tab)
  later.come_up(tab)
  expect tab.is_visible("Now write it from memory")
}

test "no kind of press in the text's first two seconds puts it away, and the next does"
    with scenarios, test_tabs {
  play(() => {
    early = EarlyPress { tool: each(Tool.all), after: each(0s, 1.8s), is_held: each(false, true) }
    expect_only_later_counts(:asked_for, early, early.tool)
  })
}

test "the two seconds start when the text appears, however it does" with scenarios, test_tabs {
  play(() => {
    early = EarlyPress { tool: :mouse, after: 1.8s, is_held: false }
    expect_only_later_counts(each(Arrival.all), early, :enter)
  })
}

// test/slow_load.mjs has the loads that stall before the scripts come.
test "a screen that opens during a look shows the text only for the time that's really left"
    with scenarios, test_tabs {
  play(() => {
    (_, code) = hosted(passage: frost)
    ann = seated("ann", code)
    ann.send(Server.copying.look(code, 1))
    wait(20s)
    tab = ann.open_tab("/")

    // Only the page's own question names the round.
    is_answered = each(true, false)
    tab.set_network(
      if is_answered {
        each(:lost_reply(1), :late_reply(1.5s))
      } else {
        :lost_reply(test_server.every_time)
      },
      only: `"round":1`,
    )

    tab.click(css(".game-card"))
    expect tab.is_visible("Loading the text…") and not tab.screen().contains("goose")
    wait(5s)
    expect tab.texts(css(".clock")) == if is_answered { ["5 s"] } else { [] }
    expect tab.screen().contains("goose") == is_answered
    wait(5.1s)
    expect tab.is_visible("Now write it from memory") and not tab.screen().contains("goose")
  })
}
