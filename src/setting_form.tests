// The form with which a setter starts a round, while the game moves on elsewhere.
import test_tabs
import server/scenarios { becomes_true, wait }
import ./main { play }
import ./rounds
import ./support/sample_game { SampleGame, after_round_one, second_passage }

test "someone who is replaced as the setter is told why, and keeps their passage"
    with scenarios, test_tabs {
  play(() => {
    game = after_round_one()
    game.choose("ann", 2)
    (hals, anns) =
      (game.hal.open_tab("/games/{game.code}"), game.ann.open_tab("/games/{game.code}"))
    anns.click("Set round 2")
    anns.type("Passage", second_passage)
    hals.click("Change the setter")
    hals.type("Setter", "bo")
    hals.click("Confirm")
    expect hals.is_visible("Waiting for bo to set round 2") and not hals.is_visible("Confirm")
    expect becomes_true(
      5s,
      () => anns.is_visible("You aren't the host's choice for this round now."),
    )
    wait(1s)
    anns.click("Start round 2")
    expect anns.is_visible("The host has chosen bo to set round 2.")
    expect anns.value("Passage") == second_passage

    hals.click("Withdraw the choice")
    expect hals.is_visible("Play another round") and not hals.screen().contains("Waiting for")
  })
}

const anns_passage = "My own passage about a heron and a kettle"

test "a replaced setter is told that the round has started, and is offered it"
    with scenarios, test_tabs {
  play(() => {
    game = after_round_one()
    game.choose("ann", 2)
    tab = game.ann.open_tab("/games/{game.code}")
    tab.click("Set round 2")
    tab.type("Passage", anns_passage)
    game.choose("bo", 2)
    expect becomes_true(5s, () => tab.screen().contains("You aren't the host's choice"))

    game.bo.send(Server.rounds.start(game.code, 2, second_passage, 20))
    expect becomes_true(5s, () => tab.screen().contains("Round 2 has started"))
    wait(1m)
    expect tab.value("Passage") == anns_passage and not tab.is_visible("Start round 2")
    tab.click("Go to round 2")
    expect tab.is_visible("Round 2, set by bo") and tab.is_visible("Show me the text")
  })
}

test "the form of a round that has come and gone offers the newest" with scenarios, test_tabs {
  play(() => {
    game = after_round_one()
    game.start_round("bo", game.bo, 2)
    game.hal.send(Server.rounds.call_off(game.code, 2))
    game.start_round("hal", game.hal, 3)
    tab = game.ann.open_tab("/games/{game.code}/rounds/2/set")
    expect tab.screen().contains("Round 2 has started") and not tab.is_visible("Start round 2")
    tab.click("Go to round 3")
    expect tab.is_visible("Round 3, set by hal")
  })
}

test "the setter who starts a round isn't offered it while it loads" with scenarios, test_tabs {
  play(() => {
    game = after_round_one()
    game.choose("ann", 2)
    tab = game.ann.open_tab("/games/{game.code}/rounds/2/set")
    tab.type("Passage", anns_passage)
    tab.set_network(:late_reply(1s), only: each("rounds/start", "overview/of"))
    always(
      () => not tab.screen().contains("has started"),
      () => {
        tab.click("Start round 2")
        wait(3s)
      },
    )

    expect tab.is_visible("The copying is under way")
  })
}

test "a setter who presses too late keeps her passage, and is offered the round"
    with scenarios, test_tabs {
  play(() => {
    game = after_round_one()
    game.choose("ann", 2)
    tab = game.ann.open_tab("/games/{game.code}/rounds/2/set")
    tab.type("Passage", anns_passage)
    tab.set_network(:late_request(1s))
    tab.click("Start round 2")
    game.start_round("bo", game.bo, 2)
    wait(3s)
    expect tab.is_visible("Round 2 has started") and tab.value("Passage") == anns_passage
    expect tab.is_visible("bo has already started round 2.") and tab.is_visible("Go to round 2")
  })
}

// What may happen while Ann has a round's form open. She may start it from another device too.
type Happening = goes_on(is_anns_turn: Bool) | choice_is_withdrawn | ann_reloads

test "whatever happens elsewhere, a round's form says where the game has got to" (
  is_for_round_3: Bool,
  happenings: [Happening; 8],
) with scenarios, test_tabs {
  play(() => {
    game = after_round_one()
    SampleGame { code, hal, ann, bo, .. } = game
    round = if is_for_round_3 { 3 } else { 2 }
    tab = ann.open_tab("/games/{code}/rounds/{round}/set")
    tab.type("Passage", anns_passage)

    var newest = 1, is_being_played = false, chosen: Text? = none
    for happening in happenings {
      match happening {
        :goes_on(_) if is_being_played => {
          hal.send(Server.rounds.call_off(code, newest))
          is_being_played = false
        }
        :goes_on(is_anns_turn) => {
          (name, setter) = if is_anns_turn { ("ann", copy ann) } else { ("bo", copy bo) }
          if chosen == name {
            setter.send(Server.rounds.start(code, newest + 1, second_passage, 20))
            (newest, is_being_played, chosen) = (newest + 1, true, none)
          } else {
            game.choose(name, newest + 1)
            chosen = name
          }
        }
        :choice_is_withdrawn => if not is_being_played {
          hal.send(Server.rounds.choose_setter(code, newest + 1, none))
          chosen = none
        }
        :ann_reloads => tab.reload()
      }

      wait(3s)
      (shown, has_started) = (tab.screen(), newest >= round)
      expect shown.contains("Round {round} has started") == has_started
      expect tab.is_visible("Go to round {newest}") == has_started
      expect tab.is_visible("Start round {round}") == not has_started
      expect shown.contains("You aren't the host's choice") == (not has_started and chosen != "ann")
      expect tab.value("Passage") == anns_passage
    }
  })
}
