import tasks
import test_tabs { BrowserTab, css }
import server/scenarios { becomes_true, kill, start, wait }
import ./games
import ./main { play }
import ./overview
import ./results
import ./support/accounts { joined }
import ./support/moves { hosted, original, parents_of, propose, seated }
import ./support/sample_game { SampleGame, gathered, lined_up }

test "each person has their own tree, which outlasts a restart" with scenarios {
  play(() => {
    SampleGame { code, hal, ann, bo, .. } = lined_up()
    latecomer = seated("di", code)
    propose(ann, code, [(1, 0), (2, 1), (3, 1)])
    propose(hal, code, [(3, 2), (1, 2)])
    hal.send(Server.guessing.choose_parent(code, 1, 1, none))
    propose(latecomer, code, [(2, 0)])
    kill()
    start([])
    expect parents_of(ann, code) == [none, 0, 1, 1]
    expect parents_of(hal, code) == [none, none, none, 2]
    expect parents_of(latecomer, code) == [none, none, 0, none]
    expect parents_of(bo, code) == [none, none, none, none]
  })
}

test "a loop is refused, and so is a version that the game doesn't have" with scenarios {
  play(() => {
    SampleGame { code, hal, .. } = lined_up()
    propose(hal, code, [(2, 1), (3, 2)])
    for parent in 1..=3 {
      expect propose(hal, code, [(1, parent)]) fails e and e.message.contains("would make a loop")
    }

    for link in [(0, 1), (4, 0), (-1, 0), (1, 4), (1, -1)] {
      expect propose(hal, code, [link]) fails e and e.message.contains("one of this game's copies")
    }

    expect parents_of(hal, code) == [none, none, 1, 2]
  })
}

test "two devices can't each add half of a loop" with scenarios {
  play(() => {
    SampleGame { code, hal, .. } = lined_up()
    simulate(only: [], () => {
      replies =
        tasks.map_index(2, i => hal.post_call(Server.guessing.choose_parent(code, 1, 1 + i, 2 - i)))
      expect replies.count(reply => reply.status() == 200) == 1
      expect parents_of(hal, code).count(parent => parent is not none) == 1
    })
  })
}

test "you're done once every copy has a parent, until you change one" with scenarios {
  play(() => {
    SampleGame { code, hal, ann, .. } = lined_up()
    propose(ann, code, [(1, 0), (2, 0)])
    finish = Server.guessing.finish(code, 1)
    expect ann.send(finish) fails e and e.message == "Choose a parent for every copy first."
    propose(ann, code, [(3, 0)])
    ann.send(finish)
    expect hal.send(Server.overview.of(code)).people[1].progress == :done
    propose(ann, code, [(3, 1)])
    expect hal.send(Server.overview.of(code)).people[1].progress == :working
  })
}

test "nobody proposes a tree during the copying, or from outside the game" with scenarios {
  play(() => {
    (hal, code) = hosted()
    expect propose(hal, code, [(1, 0)]) fails e and e.message == "The copying hasn't ended yet."
    expect propose(joined("mal"), code, [(1, 0)]) fails e and e.kind is :not_found
  })
}

// ## Through the page

fn score_in(tab: BrowserTab) -> Text { tab.texts(css(".score")).join("") }

fn pick(tab: BrowserTab, letter: Str) { tab.click(css("[data-node='{letter}']")) }

test "a player builds a tree in the list, and sees what each link costs" with scenarios, test_tabs {
  play(() => {
    game = gathered()
    [anns, bos, cys] = game.copy_round_one() else never
    tab = game.ann.open_tab("/games/{game.code}")
    expect score_in(tab) == "Score so far 0" and tab.is_visible("3 copies need a parent.")
    tab.type("Parent of {bos.letter}", "the original")
    tab.type("Parent of {anns.letter}", bos.letter)
    expect score_in(tab) == "Score so far 3" and tab.is_disabled("I'm done")
    expect tab.texts(css("[data-choice='{bos.letter}'] option:disabled"))
      == ["{anns.letter} (a loop)"]

    tab.type("Parent of {cys.letter}", anns.letter)
    expect score_in(tab) == "Score 7"
    expect [anns, bos, cys].flat_map(it => tab.texts(css("[data-link='{it.letter}'] text")))
      == ["1", "2", "4"]
    expect tab.texts(css("[data-choice='{bos.letter}'] .cost")) == ["2 changes"]
    tab.click("2 changes")
    expect tab.texts(css("[data-choice='{bos.letter}'] .changes li")) == ["grey → gray", "− half"]

    tab.click("I'm done")
    tab.reload()
    expect score_in(tab) == "Score 7" and tab.screen().contains("Your tree is in.")
    tab.type("Parent of {cys.letter}", "Choose…")
    expect score_in(tab) == "Score so far 3" and tab.is_visible("1 copy needs a parent.")
  })
}

test "a player links copies on the drawing, which won't close a loop" with scenarios, test_tabs {
  play(() => {
    SampleGame { code, hal, .. } = lined_up()
    tab = hal.open_tab("/games/{code}")
    for letter in ["B", "A", "A", "B"] { pick(tab, letter) }
    expect tab.is_visible("That would make a loop. Pick another parent for A.")
    pick(tab, "Ω")
    expect tab.attribute(css("svg.tree"), "aria-label") == "A from the original, B from A"
    expect becomes_true(5s, () => parents_of(hal, code) == [none, 0, 1, none])
  })
}

test "choices are saved in order, whatever the network does" with scenarios, test_tabs {
  play(() => {
    SampleGame { code, hal, .. } = lined_up()
    tab = hal.open_tab("/games/{code}")
    tab.set_network(each(:lost_request(1), :lost_reply(1), :late_request(3s), :repeat(3s)))
    tab.type("Parent of A", "B")
    tab.type("Parent of A", "the original")
    tab.type("Parent of B", "A")
    tab.type("Parent of C", "A")
    tab.click("I'm done")
    wait(10s)
    expect parents_of(hal, code) == [none, 0, 1, 1] and tab.screen().contains("Your tree is in.")
  })
}

test "a choice shows at once, and goes back if another device overtakes it"
    with scenarios, test_tabs {
  play(() => {
    SampleGame { code, hal, .. } = lined_up()
    tab = hal.open_tab("/games/{code}")
    tab.set_network(:late_request(2s))
    tab.type("Parent of A", "B")
    expect tab.attribute(css("svg.tree"), "aria-label") == "A from B"
    propose(hal, code, [(2, 1)])
    expect becomes_true(5s, () => tab.screen().contains("A copy can't descend from itself."))
    expect becomes_true(5s, () => tab.attribute(css("svg.tree"), "aria-label") == "B from A")
  })
}

test "a player with only a keyboard can find out what the score means" with scenarios, test_tabs {
  play(() => {
    SampleGame { code, hal, .. } = lined_up()
    tab = hal.open_tab("/games/{code}")
    tab.press_in("Parent of A", "shift+tab")
    expect becomes_true(2s, () => tab.screen().contains("The fewest words inserted, deleted"))
  })
}

// A marked word's tip only repeats what its column in the lineup shows.
test "in each phase, the keyboard reaches every tooltip" with scenarios, test_tabs {
  play(() => {
    SampleGame { code, hal, .. } = lined_up()
    propose(hal, code, [(1, 0), (2, 0), (3, 0)])
    tab = hal.open_tab("/games/{hal.send(Server.games.host("Monday", original, 30))}")
    for_mouse_only = css("[data-tip]:not(a, button, select, [tabindex='0'], mark, ins, del)")
    expect tab.texts(for_mouse_only) == []
    tab.visit("/games/{code}")
    expect tab.texts(for_mouse_only) == []
    hal.send(Server.results.reveal_truth(code, 1, 3))
    expect becomes_true(5s, () => tab.is_visible("Standings"))
    expect tab.texts(for_mouse_only) == []
  })
}

test "a phone shows the versions and the tree in turn" with scenarios, test_tabs {
  play(() => {
    SampleGame { code, hal, .. } = lined_up()
    tab = hal.open_tab("/games/{code}")
    tab.resize(360, 740)
    expect tab.is_visible("Lined up") and not tab.is_visible("Parent of A")
    expect becomes_true(5s, () => not tab.overflows_horizontally(css("#aligned")))
    tab.click("Build your tree")
    expect tab.is_visible("Parent of A") and not tab.is_visible("Lined up")
    expect not tab.overflows_horizontally(css("html"))
  })
}
