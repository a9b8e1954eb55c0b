// A round that's over, once the game has gone on to another.
import test_tabs { css }
import server/scenarios { becomes_true, kill, wait }
import ./copying
import ./games
import ./invitations
import ./lineup
import ./main { play }
import ./overview
import ./results
import ./support/accounts { joined }
import ./support/moves { copy_all, guess, propose, take_turn }
import ./support/sample_game { SampleGame, after_round_one, in_anns_round }

test "what's sent for an earlier round counts in neither round" with scenarios {
  play(() => {
    game = after_round_one()
    SampleGame { code, hal, ann, bo, cy } = game
    first = bo.send(Server.overview.of(code)).stage
    game.start_round("hal", hal, 2)
    expect ann.send(Server.copying.look(code, 1)) fails e and e.kind is :invalid
    ann.send(Server.copying.look(code, 2))
    ann.send(Server.copying.put_away(code, 1))
    expect ann.send(Server.overview.of(code)).stage is :copying(:reading(_, _))
    ann.send(Server.copying.put_away(code, 2))
    expect ann.send(Server.copying.hand_in(code, 1, "A late copy")) fails e and e.kind is :invalid
    ann.send(Server.copying.hand_in(code, 2, "A goose"))
    _ = take_turn(cy, code, "A gander", round: 2)
    expect hal.send(Server.lineup.end_copying(code, 1, 3)) fails e and e.kind is :invalid
    hal.send(Server.lineup.end_copying(code, 2, 1))
    expect propose(bo, code, [(1, 0)], round: 1) fails e and e.message.contains("too late")
    expect hal.send(Server.results.reveal_truth(code, 1, 3)) fails e and e.kind is :invalid
    expect bo.send(Server.overview.of(code)).stage is :guessing(board)
      and board.tree.unplaced() == 2
    expect bo.send(Server.overview.of(code, 1)).stage == first
  })
}

// ## Through the page

test "a reveal hears of the next round after an outage, and of the game's deletion"
    with scenarios, test_tabs {
  play(() => {
    game = after_round_one()
    tab = game.bo.open_tab("/games/{game.code}")
    kill()
    wait(2m)
    scenarios.start([])
    game.choose("ann", 2)
    expect becomes_true(10s, () => tab.is_visible("Waiting for ann to set round 2"))
    game.hal.send(Server.games.delete(game.code))
    expect becomes_true(5s, () => tab.screen().contains("its host has deleted it"))
  })
}

test "a reveal stays as it's being read, however many rounds go by" with scenarios, test_tabs {
  play(() => {
    game = in_anns_round()
    SampleGame { code, hal, ann, bo, cy } = game
    copies = copy_all(code, 2, ann, [hal, bo, cy])
    guess(hal, code, 2, copies, 3)
    guess(cy, code, 2, copies, 2)
    tab = bo.open_tab("/games/{code}")
    ann.send(Server.results.reveal_truth(code, 2, 3))
    expect becomes_true(5s, () => tab.is_visible("hal wins"))
    wait(1s)
    tab.click("Compare cy's tree")

    game.start_round("cy", cy, 3)
    _ = copy_all(code, 3, cy, [hal, ann])
    cy.send(Server.results.reveal_truth(code, 3, 3))
    expect becomes_true(5s, () => tab.is_visible("Go to round 3"))
    expect tab.is_visible("Round 2, set by ann") and tab.is_visible("cy's tree")
    wait(1s)
    tab.click("Go to round 3")
    expect tab.is_visible("Nobody finished a tree")

    game.start_round("hal", hal, 4)
    expect becomes_true(5s, () => tab.is_visible("Go to round 4"))
    expect tab.is_visible("Round 3, set by cy")
  })
}

test "an earlier round has an address of its own, for the game's people alone"
    with scenarios, test_tabs {
  play(() => {
    code = in_anns_round().code
    di = joined("di")
    tab = di.open_tab("/games/{code}/rounds/1")
    expect tab.is_visible("You aren't in that game, or its host has deleted it.")
    _ = di.send(Server.invitations.accept(code))
    tab.reload()
    expect tab.texts(css(".standings tbody tr > :first-child")) == ["ann", "bo", "cy"]
    tab.click("Go to round 2")
    expect tab.address() == "/games/{code}" and tab.is_visible("You get one look")
    tab.visit("/games/{code}/rounds/3")
    expect tab.is_visible("That game has no such round.")
  })
}
