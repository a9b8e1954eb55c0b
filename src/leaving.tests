// Leaving a game, and joining it again.
import tasks
import test_tabs { BrowserTab, css }
import server/scenarios { TestClient, becomes_true, kill, start, wait }
import ./copying
import ./games
import ./invitations
import ./lineup
import ./main { play }
import ./overview
import ./results
import ./rounds
import ./totals
import ./support/accounts { joined }
import ./support/moves {
  copy_all, desk_of, guess, hosted, id_of, original, parents_of, propose, seated, table_for,
  take_turn, texts_of, true_links,
}
import ./support/sample_game { SampleGame, after_first, gathered, second_passage }
import ./support/screens { lines_in, put_text_away }

// The sample game, which Di has joined last.
fn with_di() -> (SampleGame, TestClient) {
  game = gathered()
  di = seated("di", game.code)
  (game, di)
}

fn names_in(game: SampleGame) -> List<Text> {
  game.hal.send(Server.overview.of(game.code)).people.map(person => person.name)
}

fn leave_and_return(person: TestClient, code: Str) {
  person.send(Server.games.leave(code))
  _ = person.send(Server.invitations.accept(code))
}

const not_in_game = "You aren't in that game, or its host has deleted it."

test "someone who has left is a stranger to that game, and to no other" with scenarios {
  play(() => {
    (game, di) = with_di()
    (code, other_code) = (game.code, game.hal.send(Server.games.host("Monday", original, 30)))
    _ = di.send(Server.invitations.accept(other_code))
    di.send(Server.games.leave(code))
    expect names_in(game) == ["hal", "ann", "bo", "cy"]
    expect di.send(Server.games.mine()).map(it => it.title) == ["Monday"]
    expect di.send(Server.invitations.open(code))
      == joined("mal").send(Server.invitations.open(code))
    for call in [Server.copying.look(code, 1), Server.games.leave(code)] {
      expect di.send(call) fails e and e.message == not_in_game
    }

    expect di.send(Server.overview.of(code)) fails e and e.message == not_in_game
    expect di.send(Server.rounds.schedule(code)) fails e and e.message == not_in_game
    expect take_turn(di, other_code, "A goose") == original
  })
}

test "the host can't leave, nor the setter until their round is over, nor a stranger"
    with scenarios {
  play(() => {
    (game, _) = with_di()
    SampleGame { code, hal, ann, bo, cy } = game
    leave = Server.games.leave(code)
    expect hal.send(leave) fails e and e.message == "You're the host, so you can't leave this game."
    game.play_round_one()
    expect hal.send(leave) fails e and e.kind is :forbidden

    game.start_round("ann", ann, 2)
    expect ann.send(leave) fails e
      and e.message == "You set round 2, so you can't leave until it's revealed or called off."
    _ = copy_all(code, 2, ann, [bo, cy])
    before = hal.send(Server.overview.of(code))
    expect ann.send(leave) fails e and e.kind is :forbidden
    expect joined("mal").send(leave) fails e and e.message == not_in_game
    expect hal.send(Server.overview.of(code)) == before

    if each(true, false) {
      ann.send(Server.results.reveal_truth(code, 2, 4))
    } else {
      hal.send(Server.rounds.call_off(code, 2))
    }

    ann.send(leave)
    expect names_in(game) == ["hal", "bo", "cy", "di"]
    expect hal.send(Server.rounds.schedule(code)).rounds[1].setter == "ann"
  })
}

test "the choice of a setter is withdrawn if they leave, and not if another does" with scenarios {
  play(() => {
    (game, di) = with_di()
    SampleGame { code, hal, ann, .. } = game
    game.play_round_one()
    choose_di = Server.rounds.choose_setter(code, 2, id_of("di", hal, code))
    hal.send(choose_di)
    ann.send(Server.games.leave(code))
    expect hal.send(Server.rounds.schedule(code)).next_setter?.name == "di"

    di.send(Server.games.leave(code))
    shown = hal.send(Server.rounds.schedule(code))
    expect shown.next_setter is none and game.offered() == "bo"
    expect shown.choice?.candidates.map(it => it.name) == ["hal", "bo", "cy"]
    expect hal.send(choose_di) fails e and e.message == "Choose someone who is in this game."
    expect di.send(Server.rounds.start(code, 2, second_passage, 20)) fails e
      and e.message == not_in_game
    expect di.send(Server.invitations.accept(code)) fails e and e.message == "That game is over."
  })
}

test "the chosen person either starts their round or leaves, if the two race" with scenarios {
  play(() => {
    (game, di) = with_di()
    game.play_round_one()
    game.choose("di", 2)
    simulate(only: [], () => {
      replies = tasks.map_index(2, i => match i {
        0 => di.post_call(Server.games.leave(game.code))
        else => di.post_call(Server.rounds.start(game.code, 2, second_passage, 20))
      })

      expect replies.count(reply => reply.status() == 200) == 1
      has_started = game.hal.send(Server.overview.of(game.code)).round == 2
      expect has_started == (replies[1].status() == 200) and has_started == names_in(game).has("di")
    })
  })
}

test "the totals are among those who remain, even after a restart" with scenarios {
  play(() => {
    (game, di) = with_di()
    SampleGame { code, hal, ann, .. } = game
    game.play_round_one()
    game.start_round("ann", ann, 2)
    expect table_for(hal, code) == after_first + ["di: -, total 0, won 0, place 4"]
    di.send(Server.games.leave(code))
    if each(false, true) {
      kill()
      start([])
    }

    expect table_for(hal, code) == after_first and di.send(Server.games.mine()).is_empty()
    expect di.send(Server.totals.of(code)) fails e and e.message == not_in_game
    expect di.send(Server.overview.of(code, 1)) fails e and e.message == not_in_game
  })
}

test "a winner who leaves changes no reveal, passes on no win, and comes back to their points"
    with scenarios {
  play(() => {
    (game, _) = with_di()
    SampleGame { code, hal, ann, bo, .. } = game
    game.play_round_one()
    first = hal.send(Server.overview.of(code)).stage
    ann.send(Server.games.leave(code))
    game.start_round("bo", bo, 2)
    expect hal.send(Server.overview.of(code, 1)).stage == first
    expect table_for(hal, code)[..2]
      == ["cy: 2, total 2, won 0, place 1", "bo: 1, total 1, won 0, place 2"]
    _ = ann.send(Server.invitations.accept(code))
    expect table_for(hal, code)[..4] == after_first
  })
}

test "someone who comes back is the last to have joined, and a repeat of their press does nothing"
    with scenarios {
  play(() => {
    (game, _) = with_di()
    SampleGame { code, bo, .. } = game
    same_press = bo.with_header("idempotency-key", "k1")
    for _ in 0..2 { same_press.send(Server.games.leave(code)) }
    _ = bo.send(Server.invitations.accept(code))
    same_press.send(Server.games.leave(code))
    expect names_in(game) == ["hal", "ann", "cy", "di", "bo"]
    expect bo.send(Server.games.mine()).size == 1 and take_turn(bo, code, "A goose") == original
  })
}

test "coming back gives no second look or copy, and loses no tree" with scenarios {
  play(() => {
    (game, di) = with_di()
    SampleGame { code, hal, ann, .. } = game
    (look, hand_in) = (Server.copying.look(code, 1), Server.copying.hand_in(code, 1, "A goose"))
    di.send(look)
    wait(20s)
    leave_and_return(di, code)
    expect desk_of(di, code) is :reading(text, left) and text == original and left <= 10s
    wait(10s)
    leave_and_return(di, code)
    expect desk_of(di, code) is :writing
    expect di.send(look) fails e and e.message == "You've had your one look."
    di.send(hand_in)
    leave_and_return(di, code)
    expect di.send(hand_in) fails e and e.message == "You've already handed in your copy."

    _ = take_turn(ann, code, "A gander")
    hal.send(Server.lineup.end_copying(code, 1, 2))
    propose(di, code, [(2, 1)])
    leave_and_return(di, code)
    expect parents_of(di, code) == [none, none, 1]
  })
}

test "someone who leaves a full game makes room for one other" with scenarios {
  set_time_limit(2m)
  play(() => {
    (game, di) = with_di()
    for number in 1..=22 { _ = seated("player{number}", game.code) }
    (ed, accept) = (joined("ed"), Server.invitations.accept(game.code))
    expect ed.send(accept) fails e and e.message.contains("That game is full.")
    di.send(Server.games.leave(game.code))
    _ = ed.send(accept)
    expect di.send(accept) fails e and e.message.contains("That game is full.")
    expect names_in(game).size == 27
  })
}

// ## Nobody waits for them

test "someone who has left isn't unfinished, at the end of the copying or at the reveal"
    with scenarios, test_tabs {
  play(() => {
    (game, di) = with_di()
    SampleGame { code, hal, ann, bo, cy } = game
    tabs = [hal, ann, bo, cy].map(person => person.open_tab("/games/{code}"))
    for player in [ann, bo, cy] { _ = take_turn(player, code, "A goose") }
    di.send(Server.games.leave(code))
    expect becomes_true(5s, () => tabs[0].is_visible("Copies handed in: 3 of 3"))
    wait(1s)
    tabs[0].click("End the copying")
    expect not tabs[0].is_visible("End it now") and tabs[0].is_visible("Players done: 0 of 3")

    for player in [ann, bo, cy] { propose(player, code, [(1, 0), (2, 0), (3, 0)]) }
    wait(5s)
    for tab in tabs[1..] { tab.click("I'm done") }
    expect becomes_true(5s, () => tabs.all(tab => tab.is_visible("Players done: 3 of 3")))
    wait(1s)
    tabs[0].click("Reveal the true tree")
    expect tabs[0].is_visible("Nobody can change their tree afterward.")
    tabs[0].click("Reveal it")
    expect tabs[0].is_visible("How the passage came down")
  })
}

test "a desk is free as soon as its player leaves, and they can still hand in if they come back"
    with scenarios {
  play(() => {
    (game, di) = with_di()
    SampleGame { code, ann, bo, .. } = game
    di.send(Server.copying.look(code, 1))
    expect desk_of(ann, code) is :waiting(some(_))
    di.send(Server.games.leave(code))
    expect desk_of(ann, code) is :waiting(none)
    ann.send(Server.copying.look(code, 1))

    _ = di.send(Server.invitations.accept(code))
    expect desk_of(bo, code) is :waiting(some(_))
    di.send(Server.copying.put_away(code, 1))
    di.send(Server.copying.hand_in(code, 1, "A goose"))

    // Her copy's desk stays when she goes.
    di.send(Server.games.leave(code))
    expect desk_of(bo, code) is :waiting(none)
    bo.send(Server.copying.look(code, 1))
  })
}

test "a copy that's left behind is one of the two, and doesn't hide an unfinished player"
    with scenarios, test_tabs {
  play(() => {
    (game, di) = with_di()
    SampleGame { code, hal, ann, bo, .. } = game
    for player in [ann, di] { _ = take_turn(player, code, "A goose") }
    di.send(Server.games.leave(code))
    expect bo.send(Server.overview.of(code)).copies_left_behind is none
    expect hal.send(Server.lineup.end_copying(code, 1, 1)) fails e
      and e.message.contains("Check who hasn't finished")

    tab = hal.open_tab("/games/{code}")
    expect tab.is_visible("Copies handed in: 1 of 3")
      and tab.is_visible("1 copy by someone who has left will be lined up too.")
    tab.click("End the copying")
    expect tab.screen().contains("2 players haven't handed in a copy.")
    tab.click("End it now")
    expect texts_of(hal, code) == [original, "A goose", "A goose"]
  })
}

test "the copy and the tree of someone who has left are in the reveal" with scenarios, test_tabs {
  play(() => {
    (game, _) = with_di()
    SampleGame { code, hal, ann, bo, cy } = game
    copies = copy_all(code, 1, hal, [ann, bo, cy])
    guess(ann, code, 1, copies, 3)
    guess(bo, code, 1, copies, 1)
    ann.send(Server.games.leave(code))
    expect propose(ann, code, [(1, 0)]) fails e and e.message == not_in_game
    hal.send(Server.results.reveal_truth(code, 1, 3))
    :revealed(shown) = bo.send(Server.overview.of(code)).stage else never
    expect shown.authors.sorted() == ["ann", "bo", "cy", "hal"]
    expect shown.truth.parents == [none] + true_links(copies).map(((_, parent)) => some(parent))
    expect bo.open_tab("/games/{code}").is_visible("ann wins")
  })
}

test "a round has more than 26 copies if newcomers take the room of those who leave"
    with scenarios, test_tabs {
  set_time_limit(2m)
  play(() => {
    (hal, code) = hosted()
    var exemplars = List<Text>()
    for number in 1..=28 {
      player = seated("player{number}", code)
      exemplars.push(take_turn(player, code, "Copy {number}"))
      player.send(Server.games.leave(code))
    }

    expect exemplars.any(exemplar => exemplar != original)
    tab = hal.open_tab("/games/{code}")
    expect tab.is_visible("28 copies by people who have left will be lined up too.")
      and tab.screen().contains("Your copyists have all left.")
    tab.click("End the copying")
    expect tab.texts(css(".choice .seal"))[24..] == ["Y", "Z", "AA", "AB"]
    tab.type("Parent of AB", "AA")
    expect parents_of(hal, code)[28] == 27
  })
}

// ## Through the page

fn leave_by_button(tab: BrowserTab) {
  tab.click("Leave this game")
  tab.click("Leave it")
}

test "Di is asked first, is taken to her games, and everyone's screens follow"
    with scenarios, test_tabs {
  play(() => {
    (game, di) = with_di()
    code = game.code
    _ = di.send(Server.games.host("Monday", original, 30))
    [tab, second_tab, bos] =
      [di, di, game.bo].map(person => person.open_tab("/games/{code}")) else never
    list = di.open_tab("/")
    tab.click("Leave this game")
    expect tab.screen().contains("You can only come back while its code admits people")
    tab.click("Stay")
    expect tab.is_visible("You get one look") and names_in(game).has("di")

    leave_by_button(tab)
    expect tab.address() == "/" and tab.texts(css(".game-card h3")) == ["Monday"]
    expect becomes_true(5s, () => {
      second_tab.is_visible(not_in_game)
        and list.texts(css(".game-card h3")) == ["Monday"]
        and bos.texts(css(".people .name")) == ["hal", "ann", "bo (you)", "cy"]
    })

    expect not second_tab.screen().contains("Friday")
    expect di.send(Server.copying.look(code, 1)) fails e and e.message == not_in_game
    tab.visit("/join/{code}")
    tab.click("Join the game")
    expect tab.is_visible("You get one look")
  })
}

test "a press leaves once, whatever becomes of it on the way" with scenarios, test_tabs {
  play(() => {
    (game, _) = with_di()
    tab = game.bo.open_tab("/games/{game.code}")
    tab.set_network(each(:repeat(20s), :late_request(20s), :lost_reply(1), :late_reply(1s)))
    leave_by_button(tab)
    expect becomes_true(10s, () => tab.is_visible("You aren't in a game yet."))
    expect tab.address() == "/" and not tab.screen().contains(not_in_game)

    tab.type("Game code", game.code)
    tab.click("Join")
    wait(30s)
    expect tab.texts(css(".people .name")) == ["hal", "ann", "cy", "di", "bo (you)"]
    tab.click("Show me the text")
    expect tab.is_visible(original)
  })
}

test "the button is there in every phase, but not for the host, and a setter is told why not"
    with scenarios, test_tabs {
  play(() => {
    (game, _) = with_di()
    SampleGame { code, hal, ann, bo, cy } = game
    game.play_round_one()
    [hals, anns] = [hal, ann].map(person => person.open_tab("/games/{code}")) else never
    for step in 0..5 {
      match step {
        0 => {}
        1 => game.choose("ann", 2)
        2 => ann.send(Server.rounds.start(code, 2, second_passage, 20))
        3 => _ = copy_all(code, 2, ann, [bo, cy])
        else => hal.send(Server.rounds.call_off(code, 2))
      }

      for tab in [hals, anns] { tab.reload() }
      expect anns.is_visible("Leave this game") and not hals.is_visible("Leave this game")
      if step is 2 | 3 {
        leave_by_button(anns)
        expect anns.is_visible(
          "You set round 2, so you can't leave until it's revealed or called off."
        )
        expect anns.address() == "/games/{code}"
      }
    }

    leave_by_button(anns)
    expect anns.is_visible("You aren't in a game yet.")
  })
}

test "nobody waits for a chosen setter who has left, and the host chooses again"
    with scenarios, test_tabs {
  play(() => {
    (game, di) = with_di()
    SampleGame { code, hal, bo, .. } = game
    game.play_round_one()
    game.choose("di", 2)
    [hals, bos, dis, dis_reveal] =
      [hal, bo, di, di].map(person => person.open_tab("/games/{code}")) else never
    dis_form = di.open_tab("/games/{code}/rounds/2/set")
    expect [hals, bos].all(tab => tab.is_visible("Waiting for di to set round 2"))
    leave_by_button(dis)
    expect becomes_true(5s, () => {
      [hals, bos].all(tab => not tab.screen().contains("Waiting for"))
        and [dis_reveal, dis_form].all(tab => tab.is_visible(not_in_game))
    })

    wait(1s)
    hals.click("Play another round")
    expect hals.texts(css("[name=setter_id] option")) == ["hal", "ann", "bo", "cy"]
    expect hals.value("Setter") == id_of("ann", hal, code)
    dis.type("Game code", code)
    dis.click("Join")
    expect dis.is_visible("That game is over.")
  })
}

test "the totals follow, even if a newcomer takes the place of one who left"
    with scenarios, test_tabs {
  play(() => {
    (game, di) = with_di()
    SampleGame { code, hal, ann, .. } = game
    game.play_round_one()
    game.start_round("ann", ann, 2)
    ed = joined("ed")
    [hals, dis] = [hal, di].map(person => person.open_tab("/games/{code}/totals")) else never
    expect lines_in(hals)[4..] == ["hal|4|0|0|–", "di|4|0|0|–"]
    di.send(Server.games.leave(code))
    _ = ed.send(Server.invitations.accept(code))
    expect becomes_true(5s, () => {
      dis.is_visible(not_in_game) and lines_in(hals)[4..] == ["hal|4|0|0|–", "ed|4|0|0|–"]
    })

    ed.send(Server.games.leave(code))
    expect becomes_true(5s, () => {
      lines_in(hals)[1..] == ["ann|1|3|1|3", "cy|2|2|0|2", "bo|3|1|0|1", "hal|4|0|0|–"]
    })
  })
}

test "a half-written copy isn't shown while its writer is away, and is there when they're back"
    with scenarios, test_tabs {
  play(() => {
    (game, di) = with_di()
    [tab, second_tab] = [di, di].map(person => person.open_tab("/games/{game.code}")) else never
    tab.click("Show me the text")
    put_text_away(tab)
    tab.type("Your copy", "The grey gander")
    wait(2s)
    leave_by_button(tab)
    expect becomes_true(5s, () => second_tab.is_visible(not_in_game))
    expect [tab, second_tab].all(it => not it.screen().contains("gander"))
    tab.type("Game code", game.code)
    tab.click("Join")
    expect tab.value("Your copy") == "The grey gander"
  })
}
