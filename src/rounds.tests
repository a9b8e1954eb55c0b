import tasks
import test_tabs { css }
import server/scenarios { becomes_true, kill, wait }
import ./copying
import ./games
import ./invitations
import ./lineup
import ./main { play }
import ./overview
import ./results
import ./support/accounts { joined }
import ./support/moves { copy_all, guess, id_of, propose, take_turn, texts_of }
import ./support/sample_game { SampleGame, after_round_one, in_anns_round, second_passage }

test "only the host chooses a setter, and only that person starts the round" with scenarios {
  play(() => {
    game = after_round_one()
    SampleGame { code, hal, ann, bo, .. } = game
    expect game.offered() == "ann" and ann.send(Server.rounds.schedule(code)).choice is none

    (choose_ann, begin) = (
      Server.rounds.choose_setter(code, 2, id_of("ann", hal, code)),
      Server.rounds.start(code, 2, second_passage, 20),
    )
    expect ann.send(begin) fails e and e.message.contains("Nobody is chosen to set round 2.")
    expect ann.send(choose_ann) fails e and e.message == "Only the host can do that."
    expect hal.send(Server.rounds.choose_setter(code, 2, "nobody")) fails e
      and e.message == "Choose someone who is in this game."
    hal.send(choose_ann)
    for other in [bo, hal] {
      expect other.send(begin) fails e and e.message == "The host has chosen ann to set round 2."
    }

    expect ann.send(Server.rounds.start(code, 3, second_passage, 20)) fails e
      and e.message == "The next round is round 2."
    ann.send(begin)
    shown = bo.send(Server.overview.of(code))
    expect shown.round == 2 and shown.look_seconds == 20 and shown.stage == :copying(:waiting(none))
    expect game.offered() is none
    expect hal.send(Server.rounds.choose_setter(code, 3, none)) fails e
      and e.message == "Round 2 isn't over yet."
  })
}

test "the setter has the host's old part, and the host copies" with scenarios {
  play(() => {
    SampleGame { code, hal, ann, bo, .. } = in_anns_round()
    expect ann.send(Server.copying.look(code, 2)) fails e and e.kind is :forbidden
    expect not hal.post_call(Server.overview.of(code)).contains("goose")
    expect take_turn(hal, code, "the old goose", round: 2) == second_passage
    _ = take_turn(bo, code, "the grey goose", round: 2)
    expect hal.send(Server.overview.of(code)).people.all(person => person.progress is none)
    expect ann.send(Server.overview.of(code)).people.map(person => person.progress)
      == [:done, none, :done, :waiting]

    (end, show) = (Server.lineup.end_copying(code, 2, 1), Server.results.reveal_truth(code, 2, 3))
    expect hal.send(end) fails e and e.kind is :forbidden
    ann.send(end)
    texts = texts_of(hal, code)
    expect texts[0] == second_passage and texts[1..].sorted() == ["the grey goose", "the old goose"]
    expect hal.send(show) fails e and e.kind is :forbidden

    // She waits for the host's tree as for any player's, and not for her own.
    expect ann.send(Server.results.reveal_truth(code, 2, 2)) fails e
      and e.message.contains("at work")
    ann.send(show)
    expect ann.send(Server.games.delete(code)) fails e and e.kind is :forbidden
  })
}

test "the host can change the choice until the round starts, and it starts once" with scenarios {
  play(() => {
    game = after_round_one()
    SampleGame { code, hal, ann, bo, .. } = game
    (begin, withdraw) =
      (Server.rounds.start(code, 2, second_passage, 20), Server.rounds.choose_setter(code, 2, none))
    game.choose("ann", 2)
    hal.send(withdraw)
    expect ann.send(begin) fails e and e.message.contains("withdrawn")
    game.choose("ann", 2)
    game.choose("bo", 2)
    expect game.offered() == "bo"
    expect ann.send(begin) fails e and e.message == "The host has chosen bo to set round 2."

    same_call = bo.with_header("idempotency-key", "k1")
    same_call.send(begin)
    kill()
    scenarios.start([])
    same_call.send(begin)
    expect bo.send(begin) fails e and e.message == "bo has already started round 2."
    expect hal.send(withdraw) fails e and e.message == "bo has already started round 2."
    expect hal.send(Server.rounds.schedule(code)).rounds == [
      ListedRound { setter: "hal", phase: :revealed },
      ListedRound { setter: "bo", phase: :copying },
    ]
  })
}

test "of two starts and a withdrawal that race, just one is saved" with scenarios {
  play(() => {
    game = after_round_one()
    SampleGame { code, hal, ann, .. } = game
    game.choose("ann", 2)
    simulate(only: [], () => {
      replies = tasks.map_index(3, i => match i {
        0 => hal.post_call(Server.rounds.choose_setter(code, 2, none))
        else => ann.post_call(Server.rounds.start(code, 2, second_passage, 20))
      })

      expect replies.count(reply => reply.status() == 200) == 1
      shown = hal.send(Server.rounds.schedule(code))
      expect shown.next_setter is none
        and shown.rounds.size == if replies[0].status() == 200 { 1 } else { 2 }
    })
  })
}

test "what's sent for an earlier round counts in neither round" with scenarios {
  play(() => {
    game = after_round_one()
    SampleGame { code, hal, ann, bo, cy } = game
    first = bo.send(Server.overview.of(code)).stage
    game.start_round("hal", hal, 2)
    expect ann.send(Server.copying.look(code, 1)) fails e and e.kind is :invalid
    ann.send(Server.copying.look(code, 2))
    ann.send(Server.copying.put_away(code, 1))
    expect ann.send(Server.overview.of(code)).stage is :copying(:reading(_, _))
    ann.send(Server.copying.put_away(code, 2))
    expect ann.send(Server.copying.hand_in(code, 1, "A late copy")) fails e and e.kind is :invalid
    ann.send(Server.copying.hand_in(code, 2, "A goose"))
    _ = take_turn(cy, code, "A gander", round: 2)
    expect hal.send(Server.lineup.end_copying(code, 1, 3)) fails e and e.kind is :invalid
    hal.send(Server.lineup.end_copying(code, 2, 1))
    expect propose(bo, code, [(1, 0)], round: 1) fails e and e.message.contains("too late")
    expect hal.send(Server.results.reveal_truth(code, 1, 3)) fails e and e.kind is :invalid
    expect bo.send(Server.overview.of(code)).stage is :guessing(board)
      and board.tree.unplaced() == 2
    expect bo.send(Server.overview.of(code, 1)).stage == first
  })
}

test "the code admits people just while a round is being set or played" with scenarios {
  play(() => {
    game = after_round_one()
    SampleGame { code, hal, ann, .. } = game
    (di, ed, accept) = (joined("di"), joined("ed"), Server.invitations.accept(code))
    first = hal.send(Server.overview.of(code)).stage
    expect di.send(accept) fails e and e.message == "That game is over."
    game.choose("ann", 2)
    _ = di.send(accept)
    hal.send(Server.rounds.choose_setter(code, 2, none))
    expect ed.send(accept) fails e and e.message == "That game is over."
    for round in [none, some(1)] {
      expect ed.send(Server.overview.of(code, round)) fails e and e.kind is :not_found
    }

    game.start_round("ann", ann, 2)
    expect take_turn(di, code, "A goose", round: 2) == second_passage
    expect di.send(Server.overview.of(code, 1)).stage == first
    expect ed.send(Server.overview.of(code, 2)) fails e and e.kind is :not_found
    expect ed.send(Server.rounds.schedule(code)) fails e and e.kind is :not_found
    _ = ed.send(accept)
  })
}

test "deleting a game deletes every round" with scenarios {
  play(() => {
    SampleGame { code, hal, ann, bo, cy } = in_anns_round()
    hal.send(Server.games.delete(code))
    for person in [hal, ann, bo, cy] {
      for round in 1..=2 {
        expect person.send(Server.overview.of(code, round)) fails e and e.kind is :not_found
      }
    }
  })
}

test "everyone gets a turn to set in the order that they joined, for 27 rounds"
    with scenarios, test_tabs {
  set_time_limit(2m)
  play(() => {
    game = after_round_one()
    SampleGame { code, hal, ann, bo, cy } = game
    (names, people) = (["hal", "ann", "bo", "cy"], [hal, ann, bo, cy])
    for round in 2..=27 {
      turn = (round - 1) % 4
      expect game.offered() == names[turn]
      game.start_round(names[turn], people[turn], round)
      _ = copy_all(code, round, people[turn], [people[(turn + 1) % 4], people[(turn + 2) % 4]])
      people[turn].send(Server.results.reveal_truth(code, round, 3))
    }

    expect game.offered() is none
    expect hal.send(Server.rounds.choose_setter(code, 28, none)) fails e
      and e.message == "This game has had all its rounds."
    tab = hal.open_tab("/games/{code}")
    expect tab.is_visible("This game has had all its rounds.")
      and not tab.is_visible("Play another round")
  })
}

// ## Through the page

test "the host chooses Ann, everyone waits for her, and she starts round 2"
    with scenarios, test_tabs {
  play(() => {
    SampleGame { code, hal, ann, bo, cy } = after_round_one()
    tabs = [hal, ann, bo, cy].map(person => person.open_tab("/games/{code}"))
    [hals, anns, bos, cys] = tabs else never
    expect tabs.map(tab => tab.is_visible("Play another round")) == [true, false, false, false]
    expect bos.is_visible("Round 1, set by hal")
    hals.click("Play another round")
    expect hals.value("Setter") == id_of("ann", hal, code)
    hals.click("Confirm")
    expect becomes_true(5s, () => tabs.all(tab => tab.is_visible("Waiting for ann to set round 2")))
    expect tabs.map(tab => tab.is_visible("Set round 2")) == [false, true, false, false]
    expect tabs.map(tab => tab.is_visible("Withdraw the choice")) == [true, false, false, false]

    anns.click("Set round 2")
    anns.click("Suggest a passage")
    expect anns.screen().contains("Anyone can read the suggested passages.")
    anns.type("Passage", "the old grey goose")
    anns.click("Start round 2")
    expect anns.is_visible("Enter a passage of 5 to 80 words.")
    anns.type("Passage", second_passage)
    anns.type("Time to read it", "10 seconds")
    anns.click("Start round 2")
    expect anns.address() == "/games/{code}" and anns.is_visible("The copying is under way")

    // Bo is still reading the reveal.
    expect becomes_true(5s, () => bos.is_visible("Go to round 2"))
    expect bos.is_visible("ann wins") and bos.is_visible("Round 1, set by hal")
    expect not bos.screen().contains("Waiting for") and bos.address() == "/games/{code}"
    wait(1s)
    bos.click("Go to round 2")
    expect bos.is_visible("Round 2, set by ann") and bos.is_visible("You get one look")

    cys.visit("/games/{code}")
    expect cys.is_visible("Round 2, set by ann") and cys.screen().contains("for 10 seconds")
    hals.reload()
    expect hals.texts(css(".people .badge")) == ["Host", "Setter"]
    expect not hals.screen().contains("goose") and not hals.is_visible("End the copying")
    hals.click("Show me the text")
    expect hals.is_visible(second_passage)

    for tab in tabs {
      tab.visit("/")
      expect tab.texts(css(".game-card .badge")) == ["Copying"]
        and tab.has_text(css(".game-card"), "Round 2 · Hosted by hal")
    }
  })
}

test "someone who is replaced as the setter is told why, and keeps their passage"
    with scenarios, test_tabs {
  play(() => {
    game = after_round_one()
    game.choose("ann", 2)
    (hals, anns) =
      (game.hal.open_tab("/games/{game.code}"), game.ann.open_tab("/games/{game.code}"))
    anns.click("Set round 2")
    anns.type("Passage", second_passage)
    hals.click("Change the setter")
    hals.type("Setter", "bo")
    hals.click("Confirm")
    expect hals.is_visible("Waiting for bo to set round 2") and not hals.is_visible("Confirm")
    expect becomes_true(
      5s,
      () => anns.is_visible("You aren't the host's choice for this round now."),
    )
    wait(1s)
    anns.click("Start round 2")
    expect anns.is_visible("The host has chosen bo to set round 2.")
    expect anns.value("Passage") == second_passage

    hals.click("Withdraw the choice")
    expect hals.is_visible("Play another round") and not hals.screen().contains("Waiting for")
  })
}

const anns_passage = "My own passage about a heron and a kettle"

test "a replaced setter is told that the round has started, and is offered it"
    with scenarios, test_tabs {
  play(() => {
    game = after_round_one()
    game.choose("ann", 2)
    tab = game.ann.open_tab("/games/{game.code}")
    tab.click("Set round 2")
    tab.type("Passage", anns_passage)
    game.choose("bo", 2)
    expect becomes_true(5s, () => tab.screen().contains("You aren't the host's choice"))

    game.bo.send(Server.rounds.start(game.code, 2, second_passage, 20))
    expect becomes_true(5s, () => tab.screen().contains("Round 2 has started"))
    wait(1m)
    expect tab.value("Passage") == anns_passage and not tab.is_visible("Start round 2")
    tab.click("Go to round 2")
    expect tab.is_visible("Round 2, set by bo") and tab.is_visible("Show me the text")
  })
}

test "the form of a round that has come and gone offers the newest" with scenarios, test_tabs {
  play(() => {
    game = after_round_one()
    game.start_round("bo", game.bo, 2)
    game.hal.send(Server.rounds.call_off(game.code, 2))
    game.start_round("hal", game.hal, 3)
    tab = game.ann.open_tab("/games/{game.code}/rounds/2/set")
    expect tab.screen().contains("Round 2 has started") and not tab.is_visible("Start round 2")
    tab.click("Go to round 3")
    expect tab.is_visible("Round 3, set by hal")
  })
}

test "the setter who starts a round isn't offered it while it loads" with scenarios, test_tabs {
  play(() => {
    game = after_round_one()
    game.choose("ann", 2)
    tab = game.ann.open_tab("/games/{game.code}/rounds/2/set")
    tab.type("Passage", anns_passage)
    tab.set_network(:late_reply(1s), only: each("rounds/start", "overview/of"))
    always(
      () => not tab.screen().contains("has started"),
      () => {
        tab.click("Start round 2")
        wait(3s)
      },
    )

    expect tab.is_visible("The copying is under way")
  })
}

test "a setter who presses too late keeps her passage, and is offered the round"
    with scenarios, test_tabs {
  play(() => {
    game = after_round_one()
    game.choose("ann", 2)
    tab = game.ann.open_tab("/games/{game.code}/rounds/2/set")
    tab.type("Passage", anns_passage)
    tab.set_network(:late_request(1s))
    tab.click("Start round 2")
    game.start_round("bo", game.bo, 2)
    wait(3s)
    expect tab.is_visible("Round 2 has started") and tab.value("Passage") == anns_passage
    expect tab.is_visible("bo has already started round 2.") and tab.is_visible("Go to round 2")
  })
}

// What may happen while Ann has a round's form open. She may start it from another device too.
type Happening = goes_on(is_anns_turn: Bool) | choice_is_withdrawn | ann_reloads

test "whatever happens elsewhere, a round's form says where the game has got to" (
  is_for_round_3: Bool,
  happenings: [Happening; 8],
) with scenarios, test_tabs {
  play(() => {
    game = after_round_one()
    SampleGame { code, hal, ann, bo, .. } = game
    round = if is_for_round_3 { 3 } else { 2 }
    tab = ann.open_tab("/games/{code}/rounds/{round}/set")
    tab.type("Passage", anns_passage)

    var newest = 1, is_being_played = false, chosen: Text? = none
    for happening in happenings {
      match happening {
        :goes_on(_) if is_being_played => {
          hal.send(Server.rounds.call_off(code, newest))
          is_being_played = false
        }
        :goes_on(is_anns_turn) => {
          (name, setter) = if is_anns_turn { ("ann", copy ann) } else { ("bo", copy bo) }
          if chosen == name {
            setter.send(Server.rounds.start(code, newest + 1, second_passage, 20))
            (newest, is_being_played, chosen) = (newest + 1, true, none)
          } else {
            game.choose(name, newest + 1)
            chosen = name
          }
        }
        :choice_is_withdrawn => if not is_being_played {
          hal.send(Server.rounds.choose_setter(code, newest + 1, none))
          chosen = none
        }
        :ann_reloads => tab.reload()
      }

      wait(3s)
      (shown, has_started) = (tab.screen(), newest >= round)
      expect shown.contains("Round {round} has started") == has_started
      expect tab.is_visible("Go to round {newest}") == has_started
      expect tab.is_visible("Start round {round}") == not has_started
      expect shown.contains("You aren't the host's choice") == (not has_started and chosen != "ann")
      expect tab.value("Passage") == anns_passage
    }
  })
}

test "a withdrawal from an old screen is refused, and the round goes on" with scenarios, test_tabs {
  play(() => {
    game = after_round_one()
    game.choose("bo", 2)
    tab = game.hal.open_tab("/games/{game.code}")
    tab.set_network(:late_request(3s), only: "choose_setter")
    tab.click("Withdraw the choice")
    game.bo.send(Server.rounds.start(game.code, 2, second_passage, 20))
    expect becomes_true(10s, () => tab.screen().contains("bo has already started round 2."))
    wait(3s)
    expect game.cy.send(Server.overview.of(game.code)).stage is :copying(_)
  })
}

test "a reveal hears of the next round after an outage, and of the game's deletion"
    with scenarios, test_tabs {
  play(() => {
    game = after_round_one()
    tab = game.bo.open_tab("/games/{game.code}")
    kill()
    wait(2m)
    scenarios.start([])
    game.choose("ann", 2)
    expect becomes_true(10s, () => tab.is_visible("Waiting for ann to set round 2"))
    game.hal.send(Server.games.delete(game.code))
    expect becomes_true(5s, () => tab.screen().contains("its host has deleted it"))
  })
}

test "a reveal stays as it's being read, however many rounds go by" with scenarios, test_tabs {
  play(() => {
    game = in_anns_round()
    SampleGame { code, hal, ann, bo, cy } = game
    copies = copy_all(code, 2, ann, [hal, bo, cy])
    guess(hal, code, 2, copies, 3)
    guess(cy, code, 2, copies, 2)
    tab = bo.open_tab("/games/{code}")
    ann.send(Server.results.reveal_truth(code, 2, 3))
    expect becomes_true(5s, () => tab.is_visible("hal wins"))
    wait(1s)
    tab.click("Compare cy's tree")

    game.start_round("cy", cy, 3)
    _ = copy_all(code, 3, cy, [hal, ann])
    cy.send(Server.results.reveal_truth(code, 3, 3))
    expect becomes_true(5s, () => tab.is_visible("Go to round 3"))
    expect tab.is_visible("Round 2, set by ann") and tab.is_visible("cy's tree")
    wait(1s)
    tab.click("Go to round 3")
    expect tab.is_visible("Nobody finished a tree")

    game.start_round("hal", hal, 4)
    expect becomes_true(5s, () => tab.is_visible("Go to round 4"))
    expect tab.is_visible("Round 3, set by cy")
  })
}

test "an earlier round has an address of its own, for the game's people alone"
    with scenarios, test_tabs {
  play(() => {
    code = in_anns_round().code
    di = joined("di")
    tab = di.open_tab("/games/{code}/rounds/1")
    expect tab.is_visible("You aren't in that game, or its host has deleted it.")
    _ = di.send(Server.invitations.accept(code))
    tab.reload()
    expect tab.texts(css(".standings tbody tr > :first-child")) == ["ann", "bo", "cy"]
    tab.click("Go to round 2")
    expect tab.address() == "/games/{code}" and tab.is_visible("You get one look")
    tab.visit("/games/{code}/rounds/3")
    expect tab.is_visible("That game has no such round.")
  })
}
