import tasks
import test_tabs { css, open_tab }
import server/scenarios { becomes_true }
import ./main { play }
import ./overview
import ./rounds
import ./support/accounts { join_by_form, joined }
import ./support/moves { hosted, original, seated, take_turn }
import ./support/sample_game { SampleGame, after_round_one, second_passage }

test "a player types the code carelessly, and the host sees them arrive" with scenarios, test_tabs {
  play(() => {
    (hal, code) = hosted()
    (hosts_tab, tab) = (hal.open_tab("/games/{code}"), joined("ann").open_tab("/"))
    shown = hosts_tab.texts(css(".code"))[0]
    expect shown == "{code[..4]}-{code[4..]}"

    tab.type("Game code", " {shown.lower_ascii()} ")
    tab.click("Join")
    expect tab.address() == "/games/{code}"
    expect becomes_true(5s, () => hosts_tab.texts(css(".people .name")) == ["hal (you)", "ann"])
    hosts_tab.click("Your passage, which the copyists mustn't see")
    expect hosts_tab.is_visible(original) and not tab.received_text().contains("goose")
  })
}

test "a player joins by the host's link" with scenarios, test_tabs {
  play(() => {
    (hal, code) = hosted()
    hosts_tab = hal.open_tab("/games/{code}")
    hosts_tab.click("Copy a link")
    expect hosts_tab.copied() is some(link)
      and link.starts_with("http")
      and link.ends_with("/join/{code}")

    tab = joined("ann").open_tab("/join/{code}")
    expect tab.is_visible("hal invites you to") and tab.is_visible("Friday")
    tab.click("Join the game")
    expect tab.address() == "/games/{code}"
    tab.visit("/")
    expect tab.texts(css(".game-card h3")) == ["Friday"]
  })
}

test "someone who opens the link again is taken to the game, and keeps their place"
    with scenarios, test_tabs {
  play(() => {
    (_, code) = hosted(passage: "the old grey goose ate maps")
    (ann, _) = (seated("ann", code), seated("bo", code))
    tab = ann.open_tab("/join/{code}")
    tab.click("Go to the game")
    expect tab.is_visible("You get one look")
    expect tab.texts(css(".people .name")) == ["hal", "ann (you)", "bo"]
  })
}

test "a wrong code is explained, and a stranger sees nothing of a game" with scenarios, test_tabs {
  play(() => {
    ((_, code), tab) = (hosted(), joined("mal").open_tab("/"))
    tab.type("Game code", "AAAA-AAAA")
    tab.click("Join")
    expect tab.is_visible("No game has that code. Check it with your host.")
    tab.visit("/games/{code}")
    expect tab.is_visible("You aren't in that game, or its host has deleted it.")
  })
}

test "of three who race for the last seat, one gets it" with scenarios {
  set_time_limit(2m)
  play(() => {
    (hal, code) = hosted()
    for number in 1..=25 { _ = seated("player{number}", code) }

    late = ["ann", "bo", "cy"].map(name => joined(name))
    replies = tasks.map_index(late.size, i => late[i].post_call(Server.invitations.accept(code)))
    expect replies.count(reply => reply.status() == 200) == 1
    expect replies.count(reply => reply.contains("That game is full.")) == 2

    // Someone who is already in can still follow the link.
    expect hal.send(Server.invitations.accept(code)) == code
    expect hal.send(Server.overview.of(code)).people.size == 27
  })
}

test "the code admits people just while a round is being set or played" with scenarios {
  play(() => {
    game = after_round_one()
    SampleGame { code, hal, ann, .. } = game
    (di, ed, accept) = (joined("di"), joined("ed"), Server.invitations.accept(code))
    first = hal.send(Server.overview.of(code)).stage
    expect di.send(accept) fails e and e.message == "That game is over."
    game.choose("ann", 2)
    _ = di.send(accept)
    hal.send(Server.rounds.choose_setter(code, 2, none))
    expect ed.send(accept) fails e and e.message == "That game is over."
    for round in [none, some(1)] {
      expect ed.send(Server.overview.of(code, round)) fails e and e.kind is :not_found
    }

    game.start_round("ann", ann, 2)
    expect take_turn(di, code, "A goose", round: 2) == second_passage
    expect di.send(Server.overview.of(code, 1)).stage == first
    expect ed.send(Server.overview.of(code, 2)) fails e and e.kind is :not_found
    expect ed.send(Server.rounds.schedule(code)) fails e and e.kind is :not_found
    _ = ed.send(accept)
  })
}

test "a visitor follows a link, creates an account and lands on the invitation"
    with scenarios, test_tabs {
  play(() => {
    (_, code) = hosted()
    tab = open_tab("/join/{code}")
    expect tab.screen().contains("You've been invited to a game.")
      and not tab.screen().contains("Friday")
    join_by_form(tab, "ann")
    tab.click("Join the game")
    expect tab.is_visible("You get one look")
  })
}
