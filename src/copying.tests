// Taking turns at the desks. look.tests has the look itself, and drafts.tests a half-written copy.
import tasks
import test_tabs { css }
import server/scenarios { becomes_true, wait }
import ./main { play }
import ./overview
import ./support/moves { desk_of, hosted, original, seated, take_turn }
import ./support/screens { put_text_away }

test "a call for a round that the game doesn't have is refused" with scenarios {
  play(() => {
    (_, code) = hosted()
    ann = seated("ann", code)
    for round in [Int.min_value(), 0, 2] {
      expect ann.send(Server.copying.look(code, round)) fails e
        and e.message == "That game has no such round."
    }

    expect desk_of(ann, code) is :waiting(_)
  })
}

test "each player is shown the original or an earlier copy, and some get each" with scenarios {
  play(() => {
    (_, code) = hosted()
    var versions: List<Text> = [original], shown = List<Text>()
    for name in ["ann", "bo", "cy", "di", "ed", "flo"] {
      exemplar = take_turn(seated(name, code), code, "The goose of {name}")
      expect versions.has(exemplar)
      versions.push("The goose of {name}")
      shown.push(exemplar)
    }

    expect shown[0] == original and shown.any(exemplar => exemplar != original)
  })
}

test "the versions are put in the order that they were handed in" {
  noon = Moment.epoch() + 12h
  turns_taken: List<(Text, Turn)> = [
    ("ann", :handed_in(noon + 9m)),
    ("bo", :writing(noon)),
    ("cy", :handed_in(noon + 5m)),
    ("hal", :handed_in(noon)),
  ]

  parts = turns_taken.map(((id, turn)) => (copy id, Part { turn }))
  expect authors_in_order(parts) == ["hal", "cy", "ann"]
}

test "a copy comes after the look, and only once" with scenarios {
  play(() => {
    (hal, code) = hosted()
    (ann, hand_in) = (seated("ann", code), Server.copying.hand_in(code, 1, "A goose"))
    expect ann.send(hand_in) fails e and e.message == "Take your look before you write."
    ann.send(Server.copying.look(code, 1))
    expect ann.send(hand_in) fails e and e.message == "Put the text away before you write."
    ann.send(Server.copying.put_away(code, 1))
    expect desk_of(ann, code) is :writing
    ann.send(hand_in)
    expect ann.send(hand_in) fails e and e.message == "You've already handed in your copy."
    expect hal.send(each(hand_in, Server.copying.look(code, 1))) fails e and e.kind is :forbidden
  })
}

test "of four who reach for two desks at once, two get one" with scenarios {
  play(() => {
    (_, code) = hosted()
    _ = take_turn(seated("ann", code), code, "A goose")
    players = ["bo", "cy", "di", "ed"].map(name => seated(name, code))
    replies = tasks.map_index(players.size, i => players[i].post_call(Server.copying.look(code, 1)))
    expect replies.count(reply => reply.status() == 200) == 2
    expect replies.count(reply => reply.contains("Every desk is taken")) == 2
  })
}

// README.md lists this among the things that a player can work out.
test "a waiting player can tell that someone has gone first, but isn't told who" with scenarios {
  play(() => {
    (_, code) = hosted()
    (ann, bo, cy) = (seated("ann", code), seated("bo", code), seated("cy", code))
    before = cy.send(Server.overview.of(code))
    expect before.stage == :copying(:waiting(none))
    each(ann, bo).send(Server.copying.look(code, 1))
    after = cy.send(Server.overview.of(code))
    expect after.stage is :copying(:waiting(some(_))) and after.people == before.people
  })
}

test "someone who wanders off loses their desk, but can still hand in" with scenarios {
  play(() => {
    (_, code) = hosted()
    (ann, bo) = (seated("ann", code), seated("bo", code))
    ann.send(Server.copying.look(code, 1))
    expect desk_of(bo, code) is :waiting(some(_))
    wait(150s)
    expect take_turn(bo, code, "A gander") == original
    ann.send(Server.copying.hand_in(code, 1, "A goose"))
  })
}

test "a copy is saved once, even if the server crashes or its disk fails" with scenarios {
  play(() => {
    (_, code) = hosted()
    ann = seated("ann", code)
    ann.send(Server.copying.look(code, 1))
    ann.send(Server.copying.put_away(code, 1))
    same_call = ann.with_header("idempotency-key", "my-copy")
    _ = simulate(() => same_call.post_call(Server.copying.hand_in(code, 1, "A goose")))
    same_call.send(Server.copying.hand_in(code, 1, "A goose"))
    expect desk_of(ann, code) == :handed_in("A goose")
  })
}

// ## Through the page

test "a player reads, puts the text away and writes, and the setter follows"
    with scenarios, test_tabs {
  play(() => {
    (hal, code) = hosted()
    (tab, next) =
      (seated("ann", code).open_tab("/games/{code}"), seated("bo", code).open_tab("/games/{code}"))
    hosts_tab = hal.open_tab("/games/{code}")
    tab.click("Show me the text")
    expect tab.is_visible(original)
    expect becomes_true(5s, () => next.is_disabled("Show me the text"))
    expect becomes_true(
      5s,
      () => hosts_tab.texts(css(".people .badge")) == ["Host", "At work", "Waiting"],
    )

    put_text_away(tab)
    expect not tab.screen().contains("goose")
    tab.type("Your copy", "?!")
    tab.click("Hand in my copy")
    expect tab.is_visible("Write from 1 to 120 words.")
    tab.type("Your copy", "The goose ate a map.")
    tab.click("Hand in my copy")
    expect tab.is_visible("Your copy is in") and tab.is_visible("The goose ate a map.")

    expect becomes_true(5s, () => hosts_tab.is_visible("Copies handed in: 1 of 2"))
    expect becomes_true(5s, () => next.is_enabled("Show me the text"))
    expect next.texts(css(".people .badge")) == ["Host"]
    expect not hosts_tab.received_text().contains("ate a map")
  })
}

test "the button opens by itself when an idle player's desk is freed" with scenarios, test_tabs {
  play(() => {
    (_, code) = hosted()
    seated("ann", code).send(Server.copying.look(code, 1))
    tab = seated("bo", code).open_tab("/games/{code}")
    wait(140s)
    expect tab.is_disabled("Show me the text")
    wait(11s)
    tab.click("Show me the text")
    expect tab.is_visible(original)
  })
}
