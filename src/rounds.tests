// Choosing a setter, and starting their round.
import tasks
import test_tabs { css }
import server/scenarios { becomes_true, kill, wait }
import ./copying
import ./games
import ./lineup
import ./main { play }
import ./overview
import ./results
import ./support/moves { copy_all, id_of, take_turn, texts_of }
import ./support/sample_game { SampleGame, after_round_one, in_anns_round, second_passage }

test "only the host chooses a setter, and only that person starts the round" with scenarios {
  play(() => {
    game = after_round_one()
    SampleGame { code, hal, ann, bo, .. } = game
    expect game.offered() == "ann" and ann.send(Server.rounds.schedule(code)).choice is none

    (choose_ann, begin) = (
      Server.rounds.choose_setter(code, 2, id_of("ann", hal, code)),
      Server.rounds.start(code, 2, second_passage, 20),
    )
    expect ann.send(begin) fails e and e.message.contains("Nobody is chosen to set round 2.")
    expect ann.send(choose_ann) fails e and e.message == "Only the host can do that."
    expect hal.send(Server.rounds.choose_setter(code, 2, "nobody")) fails e
      and e.message == "Choose someone who is in this game."
    hal.send(choose_ann)
    for other in [bo, hal] {
      expect other.send(begin) fails e and e.message == "The host has chosen ann to set round 2."
    }

    expect ann.send(Server.rounds.start(code, 3, second_passage, 20)) fails e
      and e.message == "The next round is round 2."
    ann.send(begin)
    shown = bo.send(Server.overview.of(code))
    expect shown.round == 2 and shown.look_seconds == 20 and shown.stage == :copying(:waiting(none))
    expect game.offered() is none
    expect hal.send(Server.rounds.choose_setter(code, 3, none)) fails e
      and e.message == "Round 2 isn't over yet."
  })
}

test "in another's round the host copies, and only its setter follows the turns and moves it on"
    with scenarios {
  play(() => {
    SampleGame { code, hal, ann, bo, .. } = in_anns_round()
    expect ann.send(Server.copying.look(code, 2)) fails e and e.kind is :forbidden
    expect not hal.post_call(Server.overview.of(code)).contains("goose")
    expect take_turn(hal, code, "the old goose", round: 2) == second_passage
    _ = take_turn(bo, code, "the grey goose", round: 2)
    expect hal.send(Server.overview.of(code)).people.all(person => person.progress is none)
    expect ann.send(Server.overview.of(code)).people.map(person => person.progress)
      == [:done, none, :done, :waiting]

    (end, show) = (Server.lineup.end_copying(code, 2, 1), Server.results.reveal_truth(code, 2, 3))
    expect hal.send(end) fails e and e.kind is :forbidden
    ann.send(end)
    texts = texts_of(hal, code)
    expect texts[0] == second_passage and texts[1..].sorted() == ["the grey goose", "the old goose"]
    expect hal.send(show) fails e and e.kind is :forbidden

    // She waits for the host's tree as for any player's, and not for her own.
    expect ann.send(Server.results.reveal_truth(code, 2, 2)) fails e
      and e.message.contains("at work")
    ann.send(show)
    expect ann.send(Server.games.delete(code)) fails e and e.kind is :forbidden
  })
}

test "the host can change the choice until the round starts, and it starts once" with scenarios {
  play(() => {
    game = after_round_one()
    SampleGame { code, hal, ann, bo, .. } = game
    (begin, withdraw) =
      (Server.rounds.start(code, 2, second_passage, 20), Server.rounds.choose_setter(code, 2, none))
    game.choose("ann", 2)
    hal.send(withdraw)
    expect ann.send(begin) fails e and e.message.contains("withdrawn")
    game.choose("ann", 2)
    game.choose("bo", 2)
    expect game.offered() == "bo"
    expect ann.send(begin) fails e and e.message == "The host has chosen bo to set round 2."

    same_call = bo.with_header("idempotency-key", "k1")
    same_call.send(begin)
    kill()
    scenarios.start([])
    same_call.send(begin)
    expect bo.send(begin) fails e and e.message == "bo has already started round 2."
    expect hal.send(withdraw) fails e and e.message == "bo has already started round 2."
    expect hal.send(Server.rounds.schedule(code)).rounds == [
      ListedRound { setter: "hal", phase: :revealed },
      ListedRound { setter: "bo", phase: :copying },
    ]
  })
}

test "of two starts and a withdrawal that race, just one is saved" with scenarios {
  play(() => {
    game = after_round_one()
    SampleGame { code, hal, ann, .. } = game
    game.choose("ann", 2)
    simulate(only: [], () => {
      replies = tasks.map_index(3, i => match i {
        0 => hal.post_call(Server.rounds.choose_setter(code, 2, none))
        else => ann.post_call(Server.rounds.start(code, 2, second_passage, 20))
      })

      expect replies.count(reply => reply.status() == 200) == 1
      shown = hal.send(Server.rounds.schedule(code))
      expect shown.next_setter is none
        and shown.rounds.size == if replies[0].status() == 200 { 1 } else { 2 }
    })
  })
}

test "everyone gets a turn to set in the order that they joined, for 27 rounds"
    with scenarios, test_tabs {
  set_time_limit(2m)
  play(() => {
    game = after_round_one()
    SampleGame { code, hal, ann, bo, cy } = game
    (names, people) = (["hal", "ann", "bo", "cy"], [hal, ann, bo, cy])
    for round in 2..=27 {
      turn = (round - 1) % 4
      expect game.offered() == names[turn]
      game.start_round(names[turn], people[turn], round)
      _ = copy_all(code, round, people[turn], [people[(turn + 1) % 4], people[(turn + 2) % 4]])
      people[turn].send(Server.results.reveal_truth(code, round, 3))
    }

    expect game.offered() is none
    expect hal.send(Server.rounds.choose_setter(code, 28, none)) fails e
      and e.message == "This game has had all its rounds."
    tab = hal.open_tab("/games/{code}")
    expect tab.is_visible("This game has had all its rounds.")
      and not tab.is_visible("Play another round")
  })
}

// ## Through the page

test "the host chooses Ann, everyone waits for her, and she starts round 2"
    with scenarios, test_tabs {
  play(() => {
    SampleGame { code, hal, ann, bo, cy } = after_round_one()
    tabs = [hal, ann, bo, cy].map(person => person.open_tab("/games/{code}"))
    [hals, anns, bos, cys] = tabs else never
    expect tabs.map(tab => tab.is_visible("Play another round")) == [true, false, false, false]
    expect bos.is_visible("Round 1, set by hal")
    hals.click("Play another round")
    expect hals.value("Setter") == id_of("ann", hal, code)
    hals.click("Confirm")
    expect becomes_true(5s, () => tabs.all(tab => tab.is_visible("Waiting for ann to set round 2")))
    expect tabs.map(tab => tab.is_visible("Set round 2")) == [false, true, false, false]
    expect tabs.map(tab => tab.is_visible("Withdraw the choice")) == [true, false, false, false]

    anns.click("Set round 2")
    anns.click("Suggest a passage")
    expect anns.screen().contains("Anyone can read the suggested passages.")
    anns.type("Passage", "the old grey goose")
    anns.click("Start round 2")
    expect anns.is_visible("Enter a passage of 5 to 80 words.")
    anns.type("Passage", second_passage)
    anns.type("Time to read it", "10 seconds")
    anns.click("Start round 2")
    expect anns.address() == "/games/{code}" and anns.is_visible("The copying is under way")

    // Bo is still reading the reveal.
    expect becomes_true(5s, () => bos.is_visible("Go to round 2"))
    expect bos.is_visible("ann wins") and bos.is_visible("Round 1, set by hal")
    expect not bos.screen().contains("Waiting for") and bos.address() == "/games/{code}"
    wait(1s)
    bos.click("Go to round 2")
    expect bos.is_visible("Round 2, set by ann") and bos.is_visible("You get one look")

    cys.visit("/games/{code}")
    expect cys.is_visible("Round 2, set by ann") and cys.screen().contains("for 10 seconds")
    hals.reload()
    expect hals.texts(css(".people .badge")) == ["Host", "Setter"]
    expect not hals.screen().contains("goose") and not hals.is_visible("End the copying")
    hals.click("Show me the text")
    expect hals.is_visible(second_passage)

    for tab in tabs {
      tab.visit("/")
      expect tab.texts(css(".game-card .badge")) == ["Copying"]
        and tab.has_text(css(".game-card"), "Round 2 · Hosted by hal")
    }
  })
}

test "a withdrawal from an old screen is refused, and the round goes on" with scenarios, test_tabs {
  play(() => {
    game = after_round_one()
    game.choose("bo", 2)
    tab = game.hal.open_tab("/games/{game.code}")
    tab.set_network(:late_request(3s), only: "choose_setter")
    tab.click("Withdraw the choice")
    game.bo.send(Server.rounds.start(game.code, 2, second_passage, 20))
    expect becomes_true(10s, () => tab.screen().contains("bo has already started round 2."))
    wait(3s)
    expect game.cy.send(Server.overview.of(game.code)).stage is :copying(_)
  })
}
