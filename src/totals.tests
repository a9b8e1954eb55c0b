import test_tabs { css }
import server/scenarios { becomes_true, kill, start, wait }
import ./guessing
import ./invitations
import ./main { play }
import ./results
import ./rounds
import ./support/accounts { joined }
import ./support/moves { copy_all, guess, propose, seated, table_for, true_links }
import ./support/sample_game { SampleGame, after_first, after_round_one, in_anns_round }
import ./support/screens { lines_in }

// In Ann's round, Bo gets 3 parents right, Hal and Cy 2, and Ann 1.
fn guessed_in_anns_round() -> SampleGame {
  game = in_anns_round()
  SampleGame { code, hal, ann, bo, cy } = game
  copies = copy_all(code, 2, ann, [hal, bo, cy])
  for (person, right) in [(copy bo, 3), (copy hal, 2), (copy cy, 2), (copy ann, 1)] {
    guess(person, code, 2, copies, right)
  }

  game
}

test "a round's points count from its reveal, and outlast a restart" with scenarios {
  play(() => {
    game = guessed_in_anns_round()
    SampleGame { code, hal, ann, bo, cy } = game
    for person in [hal, ann, bo, cy] { expect table_for(person, code) == after_first }
    ann.send(Server.results.reveal_truth(code, 2, 3))
    expected: List<Text> = [
      "ann: 3 1, total 4, won 1, place 1",
      "bo: 1 3, total 4, won 1, place 1",
      "cy: 2 2, total 4, won 0, place 3",
      "hal: - 2, total 2, won 0, place 4",
    ]

    expect table_for(cy, code) == expected
    kill()
    start([])
    expect table_for(hal, code) == expected and game.offered() == "bo"
  })
}

test "a called-off round gives no points, and a shared win counts for each" with scenarios {
  play(() => {
    game = guessed_in_anns_round()
    SampleGame { code, hal, ann, bo, cy } = game
    hal.send(Server.rounds.call_off(code, 2))
    expect table_for(bo, code) == after_first

    game.start_round("bo", bo, 3)
    copies = copy_all(code, 3, bo, [hal, ann, cy])
    for person in [hal, cy] { guess(person, code, 3, copies, 1) }

    // Bo has the most right, but hasn't finished. Ann takes back her only choice.
    propose(bo, code, true_links(copies)[..2], round: 3)
    for parent in [some(0), none] { ann.send(Server.guessing.choose_parent(code, 3, 1, parent)) }
    bo.send(Server.results.reveal_truth(code, 3, 3))
    expect hal.send(Server.totals.of(code)).revealed == [1, 3]
    expect table_for(hal, code) == [
      "ann: 3 0, total 3, won 1, place 1",
      "cy: 2 1, total 3, won 1, place 1",
      "bo: 1 2, total 3, won 0, place 3",
      "hal: - 1, total 1, won 1, place 4",
    ]
  })
}

test "the totals begin with round 2, have a row for a newcomer, and are closed to strangers"
    with scenarios {
  play(() => {
    game = after_round_one()
    (code, di) = (game.code, joined("di"))
    game.choose("ann", 2)
    _ = di.send(Server.invitations.accept(code))
    expect di.send(Server.totals.of(code)) fails e
      and e.message == "There are no totals until round 2 has started."
    game.start_round("ann", game.ann, 2)
    expect table_for(di, code) == after_first + ["di: -, total 0, won 0, place 4"]
    expect di.send(Server.totals.of(code)).rows.find_where(row => row.is_you) == 4
    expect joined("mal").send(Server.totals.of(code)) fails e and e.kind is :not_found
  })
}

// ## Through the page

test "the table follows the reveals, and leads back to each of them" with scenarios, test_tabs {
  play(() => {
    game = guessed_in_anns_round()
    SampleGame { code, hal, ann, bo, cy } = game
    tab = hal.open_tab("/games/{code}")
    tab.click("Totals")
    expect lines_in(tab) == [
      "Player|Place|Total|Won|Round 1",
      "ann|1|3|1|3",
      "cy|2|2|0|2",
      "bo|3|1|0|1",
      "hal|4|0|0|–",
    ]
    expect tab.texts(css(".rounds a")) == ["Round 1"] and tab.texts(css(".you")) == ["hal"]

    ann.send(Server.results.reveal_truth(code, 2, 3))
    game.start_round("bo", bo, 3)
    _ = joined("di").send(Server.invitations.accept(code))
    hal.send(Server.rounds.call_off(code, 3))
    game.start_round("cy", cy, 4)
    expect becomes_true(5s, () => tab.is_visible("Go to round 4"))
    expect lines_in(tab) == [
      "Player|Place|Total|Won|Round 1|Round 2",
      "ann|1|4|1|3|1",
      "bo|1|4|1|1|3",
      "cy|3|4|0|2|2",
      "hal|4|2|0|–|2",
      "di|5|0|0|–|–",
    ]
    expect tab.texts(css(".rounds .badge")) == ["Revealed", "Revealed", "Called off", "Copying"]
    expect tab.texts(css(".rounds a")) == ["Round 1", "Round 2"]

    wait(1s)
    tab.click(css(".rounds a", text: "Round 2"))
    expect tab.is_visible("Round 2, set by ann") and tab.is_visible("bo wins")
  })
}

test "there's no way to the totals in round 1, or for a stranger" with scenarios, test_tabs {
  play(() => {
    game = after_round_one()
    expect not game.bo.open_tab("/games/{game.code}").is_visible("Totals")
    game.start_round("ann", game.ann, 2)
    tab = joined("mal").open_tab("/games/{game.code}/totals")
    expect tab.is_visible("You aren't in that game, or its host has deleted it.")
  })
}

test "a phone shows each name, place and total of a full game after 27 rounds"
    with scenarios, test_tabs {
  set_time_limit(2m)
  play(() => {
    game = after_round_one()
    SampleGame { code, hal, ann, bo, cy } = game
    for round in 2..=27 {
      game.start_round("ann", ann, round)
      if round == 2 {
        for number in 1..=23 { _ = seated("latecomer-with-a-long-name-{number}", code) }
      }

      guess(bo, code, round, copy_all(code, round, ann, [hal, bo, cy]), 1 + round % 3)
      ann.send(Server.results.reveal_truth(code, round, 26))
    }

    tab = cy.open_tab("/games/{code}/totals")
    tab.resize(360, 740)
    lines = lines_in(tab)
    expect lines.size == 1 + 27 and lines[0].ends_with("|Round 26|Round 27")
    expect lines[1].starts_with("bo|1|53|26|1|3|1|2|3|") and tab.count(css(".rounds a")) == 27
    expect not tab.overflows_horizontally(css("html"))
    wins = tab.bounding_box(css(".totals thead tr > :nth-child(4)"))
    expect wins.x + wins.width <= 360.0
  })
}
