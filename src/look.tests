// A player's look: they get all of it unless they choose not to, and no more.
import test_server
import test_tabs { BoundingBox, BrowserTab, css }
import server/scenarios { TestClient, becomes_true, kill, start, wait }
import ./copying
import ./main { play }
import ./results
import ./support/moves { copy_all, desk_of, hosted, original, seated }
import ./support/sample_game { SampleGame, gathered, second_passage }
import ./support/screens { is_stored, put_text_away }

const frost = "On the third night of the frost, the abbot's grey goose walked into the library, ate half a map of Flanders, and fell asleep behind the second volume of sermons."
const put_away_label = "I have it. Put it away"

// ## Getting the text

test "a lost reply costs nobody their look" with scenarios, test_tabs {
  play(() => {
    (_, code) = hosted()
    tab = seated("ann", code).open_tab("/games/{code}")
    tab.set_network(each(:lost_request(1), :lost_reply(1)))
    tab.click("Show me the text")
    expect becomes_true(5s, () => tab.is_visible(original))
  })
}

test "a reply that hangs doesn't use up a short look" with scenarios, test_tabs {
  play(() => {
    (_, code) = hosted(look_seconds: 10)
    tab = seated("ann", code).open_tab("/games/{code}")
    tab.set_network(:late_reply(12s))
    tab.click("Show me the text")
    expect becomes_true(15s, () => tab.screen().contains(original))
  })
}

test "no one fault of the network costs a player more than three seconds of their look"
    with scenarios, test_tabs {
  play(() => {
    (_, code) = hosted(look_seconds: 10)
    tab = seated("ann", code).open_tab("/games/{code}")
    delay = each(1s, 4s, 40s)
    tab.set_network(
      each(
        :lost_request(1),
        :lost_reply(1),
        :late_request(delay),
        :late_reply(delay),
        :repeat(delay),
      )
    )

    tab.click("Show me the text")
    expect becomes_true(1m, () => tab.screen().contains(original))
    wait(7s)
    expect tab.screen().contains(original)
    wait(4s)
    expect not tab.screen().contains(original)
    wait(delay)
    expect tab.is_visible("Your copy")
  })
}

// ## The clock

test "a look ends on time and never comes back, even after a restart" with scenarios {
  play(() => {
    (_, code) = hosted()
    ann = seated("ann", code)
    ann.send(Server.copying.look(code, 1))
    wait(29s)
    expect desk_of(ann, code) is :reading(text, left) and text == original and left <= 1s
    wait(1s)
    expect desk_of(ann, code) is :writing
    kill()
    start([])
    expect ann.send(Server.copying.look(code, 1)) fails e
      and e.message == "You've had your one look."
    expect desk_of(ann, code) is :writing
    ann.send(Server.copying.hand_in(code, 1, "A goose"))
    expect desk_of(ann, code) == :handed_in("A goose")
  })
}

test "a reload doesn't restart the clock, and nor does going offline" with scenarios, test_tabs {
  play(() => {
    (_, code) = hosted()
    tab = seated("ann", code).open_tab("/games/{code}")
    tab.click("Show me the text")
    wait(20s)
    tab.reload()
    expect tab.is_visible(original) and tab.texts(css(".clock")) == ["10 s"]
    tab.set_network(each(:ok, :offline))
    wait(11s)
    expect not tab.screen().contains("goose") and tab.is_visible("Your copy")
  })
}

test "Back doesn't bring the text back once the time is up" with scenarios, test_tabs {
  play(() => {
    (_, code) = hosted()
    tab = seated("ann", code).open_tab("/games/{code}")
    tab.click("Show me the text")
    tab.click("The Copyists' Family Tree")
    wait(31s)
    tab.set_network(each(:ok, :offline))
    tab.back()
    expect not tab.screen().contains("goose")
  })
}

// test/slow_load.mjs has the loads that stall before the scripts come.
test "a screen that opens during a look shows the text only for the time that's really left"
    with scenarios, test_tabs {
  play(() => {
    (_, code) = hosted(passage: frost)
    ann = seated("ann", code)
    ann.send(Server.copying.look(code, 1))
    wait(20s)
    tab = ann.open_tab("/")

    // Only the page's own question names the round.
    is_answered = each(true, false)
    tab.set_network(
      if is_answered {
        each(:lost_reply(1), :late_reply(1.5s))
      } else {
        :lost_reply(test_server.every_time)
      },
      only: `"round":1`,
    )

    tab.click(css(".game-card"))
    expect tab.is_visible("Loading the text…") and not tab.screen().contains("goose")
    wait(5s)
    expect tab.texts(css(".clock")) == if is_answered { ["5 s"] } else { [] }
    expect tab.screen().contains("goose") == is_answered
    wait(5.1s)
    expect tab.is_visible("Now write it from memory") and not tab.screen().contains("goose")
  })
}

// ## A second press

fn middle_in_body(tab: BrowserTab, spot: BoundingBox) -> (F64, F64) {
  body = tab.bounding_box(css("body"))
  (spot.x + spot.width / 2.0 - body.x, spot.y + spot.height / 2.0 - body.y)
}

// Puts a finger on whatever is in the middle of `spot`.
fn touch(tab: BrowserTab, spot: BoundingBox) {
  (x, y) = middle_in_body(tab, spot)
  tab.finger_down(css("body"), x, y)
}

test "on a phone, a second tap where \"Show me the text\" was doesn't end the look"
    with scenarios, test_tabs {
  play(() => {
    (_, code) = hosted(passage: frost)
    tab = seated("ann", code).open_tab("/games/{code}")
    tab.resize(390, 800)
    (delay, gap) = each((0s, 600ms), (1s, 1.5s))
    if delay > 0s { tab.set_network(:late_reply(delay)) }

    spot = tab.bounding_box("Show me the text")
    for pause in [gap, 10s] {
      touch(tab, spot)
      tab.finger_up()
      wait(pause)
    }

    expect tab.is_visible(frost) and tab.bounding_box(put_away_label).overlaps(spot)
    tab.tap(put_away_label)
    expect tab.is_visible("Now write it from memory")
  })
}

test "a press a second after the text appears isn't carried out, then or later"
    with scenarios, test_tabs {
  play(() => {
    (_, code) = hosted(passage: frost)
    tab = seated("ann", code).open_tab("/games/{code}")
    tab.click("Show me the text")
    wait(1s)
    touch(tab, tab.bounding_box(put_away_label))
    tab.finger_up()
    wait(28s)
    expect tab.is_visible(frost)
    wait(1.1s)
    expect not tab.is_visible(frost) and tab.is_visible("Now write it from memory")
  })
}

// How the text comes to be on a screen.
type Arrival = asked_for | late_reply | reloaded | gone_back_to | other_device

// Returns as the text appears.
fn text_appears(ann: TestClient, code: Str, arrival: Arrival) -> BrowserTab {
  tab = ann.open_tab("/games/{code}")
  if arrival is :late_reply { tab.set_network(:late_reply(1s)) }
  if arrival is :other_device {
    ann.send(Server.copying.look(code, 1))
  } else {
    tab.click("Show me the text")
  }

  if arrival is :reloaded | :gone_back_to { wait(5s) }
  if arrival is :reloaded { tab.reload() }
  if arrival is :gone_back_to {
    tab.click("The Copyists' Family Tree")
    tab.back()
  }

  // `becomes_true` could notice it 0.4 seconds late.
  for _ in 0..250 {
    if tab.is_visible(frost) { return tab }
    wait(20ms)
  }

  panic("the text didn't appear")
}

type Tool = finger | mouse | enter | space

// Starts a press of the button, whether or not it's available. Tab passes over one that isn't.
fn Tool.go_down(self, tab: BrowserTab) {
  match self {
    :finger => touch(tab, tab.bounding_box(put_away_label))
    :mouse => {
      (x, y) = middle_in_body(tab, tab.bounding_box(put_away_label))
      tab.point_at(css("body"), x, y)
      tab.pointer_down()
    }
    :enter | :space => {
      tab.click(css(".exemplar"))
      tab.press("tab")
      tab.key_down(@name)
    }
  }
}

fn Tool.come_up(self, tab: BrowserTab) {
  match self {
    :finger => tab.finger_up()
    :mouse => tab.pointer_up()
    :enter | :space => tab.key_up(@name)
  }
}

// It begins within the first two seconds, and may be held until they're over.
data EarlyPress { tool: Tool, after: Duration, is_held: Bool }

fn expect_only_later_counts(arrival: Arrival, early: EarlyPress, later: Tool) {
  (_, code) = hosted(passage: frost)
  ann = seated("ann", code)
  tab = text_appears(ann, code, arrival)
  wait(early.after)
  looked_unavailable = tab.is_disabled(put_away_label)
  early.tool.go_down(tab)
  if not early.is_held { early.tool.come_up(tab) }
  wait(2s - early.after)
  if early.is_held { early.tool.come_up(tab) }

  expect tab.is_visible(frost) and desk_of(ann, code) is :reading(_, _)
  expect looked_unavailable and tab.is_enabled(put_away_label)
  later.go_down(tab)
  later.come_up(tab)
  expect tab.is_visible("Now write it from memory")
}

test "no kind of press in the text's first two seconds puts it away, and the next does"
    with scenarios, test_tabs {
  play(() => {
    early = EarlyPress { tool: each(Tool.all), after: each(0s, 1.8s), is_held: each(false, true) }
    expect_only_later_counts(:asked_for, early, early.tool)
  })
}

test "the two seconds start when the text appears, however it does" with scenarios, test_tabs {
  play(() => {
    early = EarlyPress { tool: :mouse, after: 1.8s, is_held: false }
    expect_only_later_counts(each(Arrival.all), early, :enter)
  })
}

// ## Putting the text away

test "Back doesn't bring a put-away text back, even on a slow connection"
    with scenarios, test_tabs {
  play(() => {
    (_, code) = hosted()
    tab = seated("ann", code).open_tab("/games/{code}")
    tab.click("Show me the text")
    tab.set_network(:late_request(20s))
    put_text_away(tab)
    tab.click("The Copyists' Family Tree")
    tab.back()
    expect not tab.screen().contains("goose")
    wait(21s)
    expect tab.is_visible("Your copy")
  })
}

test "a player who put the text away during an outage can still hand in" with scenarios, test_tabs {
  play(() => {
    (_, code) = hosted(look_seconds: 120)
    tab = seated("ann", code).open_tab("/games/{code}")
    tab.click("Show me the text")
    tab.set_network(:offline)
    put_text_away(tab)
    wait(45s)
    tab.set_network(:ok)
    tab.type("Your copy", "A goose")
    tab.click("Hand in my copy")
    expect becomes_true(5s, () => tab.is_visible("Your copy is in"))
  })
}

test "a text that was put away during an outage doesn't come back after it"
    with scenarios, test_tabs {
  play(() => {
    (_, code) = hosted(look_seconds: 120)
    ann = seated("ann", code)
    tab = ann.open_tab("/games/{code}")
    tab.click("Show me the text")
    tab.set_network(:offline)
    put_text_away(tab)
    wait(45s)
    tab.set_network(:ok)
    wait(15s)

    // This is what another of her devices would be sent.
    expect desk_of(ann, code) is :writing
    tab.reload()
    expect not tab.screen().contains("goose") and tab.is_visible("Your copy")
  })
}

// What may happen to a player who has put the text away.
type Mishap =
  | goes_offline
  | comes_online
  | waits(Seconds)
  | reloads
  | goes_back
  | looks_at_other_tab

type Seconds = Int where 1 <= it <= 40

test "whatever happens next, a text that's put away stays away" (
  starts_offline: Bool,
  mishaps: [Mishap; 4],
) with scenarios, test_tabs {
  play(() => {
    (_, code) = hosted(look_seconds: 120)
    ann = seated("ann", code)
    (tab, other) = (ann.open_tab("/games/{code}"), ann.open_tab("/games/{code}"))
    tab.click("Show me the text")
    expect becomes_true(5s, () => other.is_visible(original))
    other.hide()

    var is_offline = starts_offline
    if is_offline { tab.set_network(:offline) }
    put_text_away(tab)
    for mishap in mishaps {
      match mishap {
        :goes_offline | :comes_online => {
          is_offline = mishap is :goes_offline
          tab.set_network(if is_offline { :offline } else { :ok }, optional: true)
        }
        :waits(seconds) => wait(1s * seconds)
        :reloads => if not is_offline { tab.reload() }
        :goes_back => if not is_offline {
          tab.click("The Copyists' Family Tree")
          expect becomes_true(15s, () => tab.address() == "/")
          tab.back()
        }
        :looks_at_other_tab => other.show()
      }

      expect not tab.screen().contains("goose")
      expect mishap is not :looks_at_other_tab or not other.screen().contains("goose")
    }

    // The server hears of it too, so her other devices can't show it.
    tab.set_network(:ok)
    expect becomes_true(15s, () => desk_of(ann, code) is :writing)
  })
}

test "the text can be put away on a device that can't store anything" with scenarios, test_tabs {
  play(() => {
    (_, code) = hosted()
    ann = seated("ann", code)
    tab = ann.open_tab("/games/{code}")
    tab.set_storage_full(true)
    tab.click("Show me the text")
    tab.set_network(:offline)
    put_text_away(tab)
    expect not tab.screen().contains("goose") and tab.is_visible("Your copy")
    tab.set_network(:ok)
    expect becomes_true(10s, () => desk_of(ann, code) is :writing)
  })
}

test "a text that was put away in one round doesn't cost the look in the next"
    with scenarios, test_tabs {
  play(() => {
    game = gathered()
    SampleGame { code, hal, ann, bo, cy } = game
    tab = cy.open_tab("/games/{code}")
    tab.click("Show me the text")
    put_text_away(tab)
    tab.type("Your copy", "The grey")
    tab.click("The Copyists' Family Tree")
    wait(3m)
    _ = copy_all(code, 1, hal, [ann, bo])
    hal.send(Server.results.reveal_truth(code, 1, 3))
    game.start_round("ann", ann, 2)

    tab.click(css(".game-card"))
    expect not is_stored(tab, "The grey")
    tab.click("Show me the text")
    expect tab.is_visible(second_passage)
    put_text_away(tab)
    expect tab.value("Your copy") == ""
    tab.type("Your copy", "The old")
    tab.visit("/games/{code}/rounds/1")
    tab.click("Go to round 2")
    expect tab.value("Your copy") == "The old"
  })
}
