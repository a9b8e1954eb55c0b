// How large a tree is drawn.
import test_tabs { BrowserTab, css }
import server/scenarios { TestClient }
import ./account { joined }
import ./copying { take_turn }
import ./games { original }
import ./guessing { propose }
import ./invitations
import ./lineup
import ./main { play }
import ./results

// Plays a game of Hal's as far as the guessing, and returns its code.
fn copied_by(hal: TestClient, players: [TestClient]) -> Text {
  code = hal.send(Server.games.host("Friday", original, 30))
  for player in players {
    _ = player.send(Server.invitations.accept(code))
    _ = take_turn(player, code, "A goose")
  }

  hal.send(Server.lineup.end_copying(code, 1, 0))
  code
}

fn give_parents(player: TestClient, code: Str, parents: [Int]) {
  propose(player, code, List.filled_by(parents.size, i => (i + 1, parents[i])))
}

fn is_inside(tab: BrowserTab, inner: Str, outer: Str) -> Bool {
  frame = tab.bounding_box(css(outer))
  tab.bounding_boxes(css("{outer} {inner}")).all(box => {
    frame.x <= box.x
      and box.x + box.width <= frame.x + frame.width
      and frame.y <= box.y
      and box.y + box.height <= frame.y + frame.height
  })
}

test "a tree of 14 copies has names as large as a small tree's, and fits a phone"
    with scenarios, test_tabs {
  set_time_limit(2m)
  play(() => {
    (hal, players) = (joined("hal"), List.filled_by(14, i => joined("player{i}")))
    trees: [List<Int>] = [[0, 0], [0, 0, 0, 0, 0, 0, 0, 0, 0, 1, 2, 3, 4, 5]]
    [small, tab] = trees.map(parents => {
      code = copied_by(hal, players[..parents.size])
      give_parents(hal, code, parents)
      hal.send(Server.results.reveal_truth(code, 1, 14))
      hal.open_tab("/games/{code}")
    }) else never

    name = css("#proposed-tree .original .author")
    expect tab.bounding_box(name).height.round() == small.bounding_box(name).height.round()
    expect is_inside(tab, ".node", "#proposed-tree")

    tab.resize(390, 800)
    expect tab.bounding_box(css("#proposed-tree .tree")).width.round()
      == tab.bounding_box(css("#proposed-tree hgroup")).width.round()
    expect not tab.overflows_horizontally(css("html"))
  })
}
