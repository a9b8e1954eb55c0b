// A look, on its player's screen: they get all of it unless they choose not to, and no more.
import test_tabs { BoundingBox, BrowserTab, css }
import server/scenarios { wait }
import ./account { joined }
import ./games { seated }
import ./main { play }

const frost = "On the third night of the frost, the abbot's grey goose walked into the library, ate half a map of Flanders, and fell asleep behind the second volume of sermons."
const put_away_label = "I have it. Put it away"

fn frost_game() -> Text { joined("hal").send(Server.games.host("Friday", frost, 30)) }

// Puts a finger on whatever is in the middle of `spot`.
fn touch(tab: BrowserTab, spot: BoundingBox) {
  body = tab.bounding_box(css("body"))
  (x, y) = (spot.x + spot.width / 2.0 - body.x, spot.y + spot.height / 2.0 - body.y)
  tab.finger_down(css("body"), x, y)
}

test "on a phone, a second tap where \"Show me the text\" was doesn't end the look"
    with scenarios, test_tabs {
  play(() => {
    code = frost_game()
    tab = seated("ann", code).open_tab("/games/{code}")
    tab.resize(390, 800)
    (delay, gap) = each((0s, 600ms), (1s, 1.5s))
    if delay > 0s { tab.set_network(:late_reply(delay)) }

    spot = tab.bounding_box("Show me the text")
    for pause in [gap, 10s] {
      touch(tab, spot)
      tab.finger_up()
      wait(pause)
    }

    expect tab.is_visible(frost) and tab.bounding_box(put_away_label).overlaps(spot)
    tab.tap(put_away_label)
    expect tab.is_visible("Now write it from memory")
  })
}

test "a press a second after the text appears isn't carried out, then or later"
    with scenarios, test_tabs {
  play(() => {
    code = frost_game()
    tab = seated("ann", code).open_tab("/games/{code}")
    tab.click("Show me the text")
    wait(1s)
    touch(tab, tab.bounding_box(put_away_label))
    tab.finger_up()
    wait(28s)
    expect tab.is_visible(frost)
    wait(1.1s)
    expect not tab.is_visible(frost) and tab.is_visible("Now write it from memory")
  })
}
