import tasks
import test_tabs { BrowserTab, css, in_row }
import server/scenarios { TestClient, becomes_true, wait }
import ./guessing
import ./invitations
import ./main { play }
import ./overview
import ./support/accounts { joined }
import ./support/moves { LinedUpCopy, copy_all, host_for, hosted, propose, seated, true_links }
import ./support/sample_game { SampleGame, gathered, lined_up }

fn results_of(player: TestClient, code: Str) -> Results {
  :revealed(results) = player.send(Server.overview.of(code)).stage else panic("it's still secret")
  results
}

// The changes that were really made, worked out by hand for each parent that a copy could have.
fn true_score(copies: [LinedUpCopy]) -> Int {
  [anns, bos, cys] = copies else never
  by_bo = if bos.true_parent == 0 { 2 } else { 1 }
  by_cy = if cys.true_parent == 0 { 3 } else if cys.true_parent == anns.version { 4 } else { 5 }
  1 + by_bo + by_cy
}

// A chain from the original through Cy and Bo to Ann, who really went first. It scores 3 + 5 + 1.
fn backward_links(copies: [LinedUpCopy]) -> List<(Int, Int)> {
  [anns, bos, cys] = copies else never
  [(cys.version, 0), (bos.version, cys.version), (anns.version, bos.version)]
}

test "the reveal gives each copy's author, and the very text that they were shown" with scenarios {
  play(() => {
    game = gathered()
    copies = game.copy_round_one()
    game.hal.send(Server.results.reveal_truth(game.code, 1, 3))
    results = results_of(game.bo, game.code)
    for i, name in ["ann", "bo", "cy"] {
      expect results.authors[copies[i].version] == name
      expect results.truth.parents[copies[i].version] == copies[i].true_parent
    }

    expect results.authors[0] == "hal" and results.true_score == true_score(copies)
    expect results.entries.is_empty()
  })
}

test "finished trees are scored and placed, and an unfinished one comes last" with scenarios {
  play(() => {
    game = gathered()
    copies = game.copy_round_one()
    SampleGame { code, hal, ann, bo, cy } = game
    propose(ann, code, [(copies[0].version, 0)])
    propose(bo, code, backward_links(copies))
    propose(cy, code, true_links(copies))
    hal.send(Server.results.reveal_truth(code, 1, 3))

    [first, second, last] = results_of(bo, code).entries else never
    expect first.name == "cy" and first.place == 1
    expect first.marks == Marks { right: 3, score: true_score(copies) }
    expect second.name == "bo" and second.is_you and second.place == 2 and second.marks.score == 9
    expect last.name == "ann"
      and last.place is none
      and last.marks == Marks { right: 1, score: none }
  })
}

test "only the setter reveals, once, knowing who isn't done, and then it's final" with scenarios {
  play(() => {
    SampleGame { code, hal, ann, .. } = lined_up()
    show = Server.results.reveal_truth(code, 1, 3)
    expect ann.send(show) fails e and e.message == "Only the round's setter can do that."
    expect hal.send(Server.results.reveal_truth(code, 1, 2)) fails e
      and e.message.contains("at work")
    hal.send(show)
    expect hal.send(show) fails e and e.message.contains("already been revealed")
    expect propose(ann, code, [(1, 0)]) fails e and e.message.contains("too late")
    expect joined("di").send(Server.invitations.accept(code)) fails e
      and e.message == "That game is over."
  })
}

test "there's no reveal during the copying" with scenarios {
  play(() => {
    (hal, code) = hosted()
    expect hal.send(Server.results.reveal_truth(code, 1, 0)) fails e
      and e.message == "End the copying first."
  })
}

test "a choice that races the reveal is either counted or refused" with scenarios {
  play(() => {
    SampleGame { code, hal, ann, .. } = lined_up()
    simulate(only: [], () => {
      replies = tasks.map_index(2, i => match i {
        0 => ann.post_call(Server.guessing.choose_parent(code, 1, 1, 0))
        else => hal.post_call(Server.results.reveal_truth(code, 1, 3))
      })

      expect results_of(hal, code).entries.is_empty() == (replies[0].status() != 200)
    })
  })
}

test "symbols and a thousands comma don't count as changes, but a decimal point and \"and\" do"
    with scenarios {
  play(() => {
    passage = "We paid £5 at -3 degrees for 1,000 eggs & ham"
    (changed, changes) = each(
      (Text("we paid $5 at 3 degrees for 1000 eggs ham"), 0),
      (passage.replace("1,000", "1.000"), 1),
      (passage.replace("&", "and"), 1),
    )

    // Bo hands in the passage itself, so the whole score is Ann's.
    (hal, code) = hosted(passage: passage)
    players = [seated("ann", code), seated("bo", code)]
    _ = copy_all(code, 1, hal, players, written: [changed, passage])
    propose(hal, code, [(1, 0), (2, 0)])
    hal.send(Server.results.reveal_truth(code, 1, 2))
    expect results_of(hal, code).entries[0].marks.score == changes
  })
}

// ## Through the page

fn standings_in(tab: BrowserTab) -> List<Text> {
  tab.texts(css(".standings tbody tr > *")).chunks(6).map(row => row.join("|"))
}

test "the reveal reaches every screen, and compares each tree with the truth"
    with scenarios, test_tabs {
  play(() => {
    game = gathered()
    copies = game.copy_round_one()
    SampleGame { code, hal, ann, bo, cy } = game
    [anns, _, cys] = copies else never
    (hosts_tab, tab) = (hal.open_tab("/games/{code}"), bo.open_tab("/games/{code}"))
    propose(ann, code, [(anns.version, 0)])
    propose(bo, code, backward_links(copies))
    propose(cy, code, true_links(copies))
    cy.send(Server.guessing.finish(code, 1))
    expect becomes_true(5s, () => hosts_tab.is_visible("Players done: 1 of 3"))
    expect not tab.is_visible("Reveal the true tree")
    hosts_tab.click("Reveal the true tree")
    expect hosts_tab.has_text(css("dialog"), "2 players aren't done yet.")
    hosts_tab.click("Reveal it")
    expect becomes_true(5s, () => tab.is_visible("cy wins"))

    (truth, right) = (true_score(copies), if cys.true_parent == 0 { 1 } else { 0 })
    expect tab.texts(css("#true-tree hgroup p")) == ["Score {truth}"]
    expect tab.texts(css("#true-tree [data-node='{cys.letter}'] .author")) == ["cy"]
    expect tab.texts(css("#proposed-tree hgroup > *"))
      == ["Your tree", "Score 9, with {right} of 3 parents right"]
    expect tab.texts(css("#proposed-tree [data-node='{anns.letter}'] .verdict")) == ["✗"]
    expect standings_in(tab) == [
      "cy|1|3 of 3|{truth}|The same|Compare",
      "bo|2|{right} of 3|9|{9 - truth} more|Compare",
      "ann||1 of 3|Unfinished||Compare",
    ]

    tab.click("Compare cy's tree")
    expect tab.texts(css("#proposed-tree .verdict")) == ["✓", "✓", "✓"]
    expect tab.attribute(css("#proposed-tree svg"), "aria-label")
      == tab.attribute(css("#true-tree svg"), "aria-label")
    expect tab.texts(css("[data-descent='{anns.letter}'] .byline"))
      == ["ann copied the original, with 1 change"]
  })
}

test "the reveal says so if there's a tie, or no finished tree" with scenarios, test_tabs {
  play(() => {
    (game, is_tie) = (gathered(), each(true, false))
    copies = game.copy_round_one()
    if is_tie {
      for player in [game.hal, game.ann] { propose(player, game.code, true_links(copies)) }
    }

    game.hal.send(Server.results.reveal_truth(game.code, 1, 3))
    tab = game.bo.open_tab("/games/{game.code}")
    expect tab.is_visible(
      if is_tie { "ann and hal share the win" } else { "Nobody finished a tree" }
    )
  })
}

// Returns Hal's screen at a reveal where his tree, in which Ann copied Bo, scores below the true
// one. Bo's parent is random, so it may take a few games to get the one that's asked for.
fn reveal_of_a_low_score(bo_read_original: Bool) -> BrowserTab {
  (hal, ann, bo) = (joined("hal"), joined("ann"), joined("bo"))
  written: List<Text> = ["the old gray fat goose ate maps", "the old gray goose ate maps"]
  loop {
    code = host_for(hal, [ann, bo], passage: "the old grey goose ate maps")
    [anns, bos] = copy_all(code, 1, hal, [ann, bo], written: written) else never
    if (bos.true_parent == 0) != bo_read_original { continue }

    propose(hal, code, [(bos.version, 0), (anns.version, bos.version)])
    propose(ann, code, [(anns.version, 0), (bos.version, 0)])
    propose(bo, code, [(anns.version, 0), (bos.version, anns.version)])
    hal.send(Server.results.reveal_truth(code, 1, 2))
    return hal.open_tab("/games/{code}")
  }
}

test "a tree that scores lower than the truth is explained, and doesn't win"
    with scenarios, test_tabs {
  play(() => {
    bo_read_original = each(true, false)
    tab = reveal_of_a_low_score(bo_read_original)
    expect tab.texts(css("#true-tree hgroup p")) == ["Score 3"]
    expect standings_in(tab).has(
      if bo_read_original {
        "hal|2|1 of 2|2|1 fewer|Compare"
      } else {
        "hal|3|0 of 2|2|1 fewer|Compare"
      }
    )
    expect tab.is_visible(if bo_read_original { "ann wins" } else { "bo wins" })
    expect tab.has_text(css(".standings > p"), "A tree can score lower than the truth")
  })
}

test "the standings sort by name, and \"Compare\" still shows its own row's tree"
    with scenarios, test_tabs {
  play(() => {
    tab = reveal_of_a_low_score(each(true, false))
    names = css(".standings tbody tr > :first-child")
    tab.click("Player")
    expect tab.texts(names) == ["ann", "bo", "hal"]
    wait(1s)
    tab.click("Player")
    expect tab.texts(names) == ["hal", "bo", "ann"]
    tab.click(in_row("ann", css(".standings button")))
    expect tab.texts(css("#proposed-tree h2")) == ["ann's tree"]
  })
}
