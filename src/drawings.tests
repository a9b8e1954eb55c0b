// How large a tree is drawn.
import test_tabs { BrowserTab, css }
import server/scenarios { TestClient, wait }
import ./main { play }
import ./results
import ./support/accounts { joined }
import ./support/moves { copy_all, host_for, hosted, propose, seated }

fn give_parents(player: TestClient, code: Str, parents: [Int]) {
  propose(player, code, List.filled_by(parents.size, i => (i + 1, parents[i])))
}

fn width_of(tab: BrowserTab, selector: Str) -> F64 { tab.bounding_box(css(selector)).width }

fn is_inside(tab: BrowserTab, inner: Str, outer: Str) -> Bool {
  frame = tab.bounding_box(css(outer))
  tab.bounding_boxes(css("{outer} {inner}")).all(box => {
    frame.x <= box.x
      and box.x + box.width <= frame.x + frame.width
      and frame.y <= box.y
      and box.y + box.height <= frame.y + frame.height
  })
}

test "a tree of 14 copies has names as large as a small tree's, and fits a phone"
    with scenarios, test_tabs {
  set_time_limit(2m)
  play(() => {
    (hal, players) = (joined("hal"), List.filled_by(14, i => joined("player{i}")))
    trees: [List<Int>] = [[0, 0], [0, 0, 0, 0, 0, 0, 0, 0, 0, 1, 2, 3, 4, 5]]
    [small, tab] = trees.map(parents => {
      code = host_for(hal, players[..parents.size])
      _ = copy_all(code, 1, hal, players[..parents.size])
      give_parents(hal, code, parents)
      hal.send(Server.results.reveal_truth(code, 1, 14))
      hal.open_tab("/games/{code}")
    }) else never

    name = css("#proposed-tree .original .author")
    expect tab.bounding_box(name).height.round() == small.bounding_box(name).height.round()
    expect is_inside(tab, ".node", "#proposed-tree")

    tab.resize(390, 800)
    room = width_of(tab, "#proposed-tree hgroup").round()
    expect width_of(tab, "#proposed-tree .tree").round() == room
    for (button, scale) in [("Zoom in", 2), ("Zoom in", 4), ("Zoom out", 2), ("Show all", 1)] {
      tab.click(css("#proposed-tree [aria-label='{button}']"))
      wait(1s)
      expect (width_of(tab, "#proposed-tree .tree") / F64(scale)).round() == room
      expect not tab.overflows_horizontally(css("html"))
    }
  })
}

// The drawing in `card` is as wide as `room`, unless that would make it larger in scale than a
// small tree, which is drawn at 1.1.
fn expect_fitted(tab: BrowserTab, card: Str, room: F64) {
  view_box = tab.attribute(css("{card} .tree"), "viewBox") else never
  full_width = 1.1 * (view_box.split(' ').list()[2].to_float() else never)
  expect (width_of(tab, "{card} .tree") - min(full_width, room)).abs() < 1.0
  expect is_inside(tab, ".node", card) and not tab.overflows_horizontally(css("html"))
}

test "a tree of any width uses the room that it has, in the editor and at the reveal"
    with scenarios, test_tabs {
  set_time_limit(2m)
  play(() => {
    // Up to 11 copies, the reveal has two trees side by side. Zoom buttons come at 7 columns there,
    // and at 11 in the editor.
    (copies, columns) = each((2, 2), (11, 6), (11, 7), (11, 11), (26, 1), (26, 12), (26, 26))
    (hal, code) = hosted()
    _ = copy_all(code, 1, hal, List.filled_by(copies, i => seated("player{i}", code)))
    give_parents(hal, code, List.filled_by(copies, i => if i < columns { 0 } else { i }))
    tab = hal.open_tab("/games/{code}")
    windows = [390, 800, 1280, 1920]
    for width in windows {
      tab.resize(width, 800)
      if width == 390 { tab.click("Build your tree") }

      // The canvas has 8 pixels of padding on each side.
      expect_fitted(tab, ".canvas", width_of(tab, ".canvas") - 16.0)
    }

    hal.send(Server.results.reveal_truth(code, 1, copies))
    tab.reload()
    for width in windows {
      tab.resize(width, 800)
      for card in ["#true-tree", "#proposed-tree"] {
        expect_fitted(tab, card, width_of(tab, "{card} hgroup"))
      }
    }
  })
}
