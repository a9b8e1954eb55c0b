import tasks
import test_tabs
import server/scenarios { wait }
import ./copying
import ./games
import ./guessing
import ./invitations
import ./lineup
import ./main { play }
import ./overview
import ./results
import ./rounds
import ./support/accounts { joined }
import ./support/moves { copy_all, propose, take_turn }
import ./support/sample_game { SampleGame, after_round_one, in_anns_round, second_passage }
import ./support/screens { is_stored, put_text_away }

test "only the host calls off a round, and neither the first nor a revealed one" with scenarios {
  play(() => {
    SampleGame { code, hal, ann, bo, .. } = in_anns_round()
    expect ann.send(Server.rounds.call_off(code, 2)) fails e
      and e.message == "Only the host can do that."
    _ = copy_all(code, 2, ann, [hal, bo])
    ann.send(Server.results.reveal_truth(code, 2, 3))
    expect hal.send(Server.rounds.call_off(code, 2)) fails e
      and e.message == "Round 2 has already been revealed."

    other_code = hal.send(Server.games.host("Monday", second_passage, 30))
    expect hal.send(Server.rounds.call_off(other_code, 1)) fails e
      and e.message == "The first round can't be called off."
  })
}

test "nothing of a called-off round is shown or played again" with scenarios {
  play(() => {
    game = in_anns_round()
    SampleGame { code, hal, ann, bo, cy } = game
    if each(false, true) {
      _ = copy_all(code, 2, ann, [hal, bo])
      propose(cy, code, [(1, 0)], round: 2)
    } else {
      _ = take_turn(bo, code, "A goose", round: 2)
      cy.send(Server.copying.look(code, 2))
    }

    hal.send(Server.rounds.call_off(code, 2))
    for person in [hal, ann, bo, cy] {
      expect person.send(Server.overview.of(code, 2)).stage is :called_off
    }

    for (person, call) in [
      (copy hal, Server.copying.look(code, 2)),
      (copy cy, Server.copying.hand_in(code, 2, "A gander")),
      (copy cy, Server.guessing.choose_parent(code, 2, 1, 0)),
      (copy cy, Server.guessing.finish(code, 2)),
      (copy ann, Server.lineup.end_copying(code, 2, 3)),
      (copy ann, Server.results.reveal_truth(code, 2, 3)),
      (copy hal, Server.rounds.call_off(code, 2)),
    ] {
      expect person.send(call) fails e and e.message == "The host has called off round 2."
    }

    // A page sends this by itself, so it isn't refused.
    expect cy.send(Server.copying.put_away(code, 2)) succeeds

    expect joined("di").send(Server.invitations.accept(code)) fails e
      and e.message == "That game is over."

    // Ann has had her turn to set, and her round keeps its number.
    expect game.offered() == "bo"
    game.start_round("bo", bo, 3)
    expect take_turn(cy, code, "A goose", round: 3) == second_passage
  })
}

test "a round that's revealed as it's called off ends one way or the other" with scenarios {
  play(() => {
    SampleGame { code, hal, ann, bo, cy } = in_anns_round()
    _ = copy_all(code, 2, ann, [bo, cy])
    simulate(only: [], () => {
      replies = tasks.map_index(2, i => match i {
        0 => hal.post_call(Server.rounds.call_off(code, 2))
        else => ann.post_call(Server.results.reveal_truth(code, 2, 3))
      })

      expect replies.count(reply => reply.status() == 200) == 1
      expect (bo.send(Server.overview.of(code)).stage is :called_off)
        == (replies[0].status() == 200)
    })
  })
}

test "a game whose round 27 is called off has had all its rounds" with scenarios, test_tabs {
  play(() => {
    game = after_round_one()
    for round in 2..=27 {
      game.start_round("ann", game.ann, round)
      game.hal.send(Server.rounds.call_off(game.code, round))
    }

    expect game.hal.send(Server.rounds.choose_setter(game.code, 28, none)) fails e
      and e.message == "This game has had all its rounds."
    tab = game.hal.open_tab("/games/{game.code}")
    expect tab.is_visible("This game has had all its rounds.")
      and not tab.is_visible("Play another round")
  })
}

// ## Through the page

test "a copy that was being written offline doesn't follow its writer into the next round"
    with scenarios, test_tabs {
  play(() => {
    SampleGame { code, hal, bo, cy, .. } = in_anns_round()
    (hals, cys) = (hal.open_tab("/games/{code}"), cy.open_tab("/games/{code}"))
    expect not cys.is_visible("Call off this round")
    cys.click("Show me the text")
    put_text_away(cys)
    cys.type("Your copy", "the old gray")
    cys.set_network(:offline)

    wait(3s)
    hals.click("Call off this round")
    hals.click("Call it off")
    expect hals.is_visible("Called off") and not hals.is_visible("Call off this round")
    hals.click("Play another round")
    hals.click("Confirm")
    bo.send(Server.rounds.start(code, 3, "a new passage for round three", 20))

    hands_in = each(true, false)
    if hands_in { cys.click("Hand in my copy") }
    cys.set_network(:ok)
    wait(15s)
    expect cys.is_visible("Round 3, set by bo") and not is_stored(cys, "the old gray")

    // As with any save that's refused, he's told why, and what it was that wasn't saved.
    expect cys.screen().contains("The host has called off round 2.") == hands_in
    expect cys.screen().contains("the old gray") == hands_in
    cys.click("Show me the text")
    expect cys.is_visible("a new passage for round three")
    put_text_away(cys)
    expect cys.value("Your copy") == ""

    cys.visit("/games/{code}/rounds/2")
    expect cys.is_visible("Called off") and not cys.screen().contains("the old")
  })
}

test "an old screen of the host's doesn't call off the next round" with scenarios, test_tabs {
  play(() => {
    game = in_anns_round()
    SampleGame { code, hal, bo, .. } = game
    (tab, is_sent) = (hal.open_tab("/games/{code}"), each(true, false))
    tab.click("Call off this round")
    if is_sent {
      tab.set_network(:late_request(5s), only: "call_off")
      tab.click("Call it off")
    }

    hal.send(Server.rounds.call_off(code, 2))
    game.start_round("bo", bo, 3)
    wait(10s)
    expect tab.is_visible("Round 3, set by bo") and not tab.is_visible("Call it off")
    expect tab.screen().contains("The host has called off round 2.") == is_sent
    expect bo.send(Server.overview.of(code)).stage is :copying(_)
  })
}
