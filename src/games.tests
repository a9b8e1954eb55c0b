import test_tabs { css }
import server/backend { fake_user }
import server/saved_state
import server/scenarios { anonymous, becomes_true, kill, start, wait }
import ./invitations
import ./main { play }
import ./overview
import ./rounds
import ./rules
import ./support/accounts { joined }
import ./support/moves { original, propose }
import ./support/sample_game { SampleGame, in_anns_round, lined_up }

test "a game is started once, even if it's sent again after the server is killed" with scenarios {
  play(() => {
    host = joined("hal")
    same_call = host.with_header("idempotency-key", "k1")
    code = same_call.send(Server.games.host("Friday", original, 30))
    kill()
    start([])
    expect same_call.send(Server.games.host("Friday", original, 30)) == code
    expect host.send(Server.games.mine()).size == 1
    expect anonymous().send(Server.games.mine()) fails e and e.kind is :signed_out
  })
}

fn start_game(edit db: State, host_id: Str, code: Text) {
  var tx = saved_state.fake_tx(host_id, Moment.epoch())
  new_game = NewGame { code, title: "Friday", passage: original, look_seconds: 30 }
  _ = new_game.save(fake_user(host_id), edit db, edit tx)
}

// That's five games on every day of a teacher's year.
test "someone can host 1,000 games, and then has to delete one to start another" {
  var db = State {}
  for number in 1..=1_000 { start_game(edit db, "hal", "G{number}") }
  expect start_game(edit db, "hal", "MORE") fails calls.CallError(e)
    and e.message.contains("Delete an old one")

  // Neither another's games nor those that they've only joined count against them.
  start_game(edit db, "ann", "ANNS")
  db.seats.insert(("ANNS", "hal"), Seat { joined: Moment.epoch() })
  delete(fake_user("hal"), edit db, "G1")
  start_game(edit db, "hal", "MORE")
  expect mine(fake_user("hal"), db).size == 1_001
}

test "someone who hosts 1,000 games can still set a round of another's" {
  var db = State {}, tx = saved_state.fake_tx("ann", Moment.epoch())
  for number in 1..=1_000 { start_game(edit db, "ann", "G{number}") }
  start_game(edit db, "hal", "HALS")
  _ = invitations.accept(fake_user("ann"), edit db, edit tx, "HALS")
  db.games.put("HALS", (db.games.get("HALS") else never).with_phase(1, :revealed))
  rounds.choose_setter(fake_user("hal"), edit db, "HALS", 2, "ann")

  before = copy db
  rounds.start(fake_user("ann"), edit db, edit tx, "HALS", 2, original, 30)
  expect rules.hosts_have_room(before, db) and db.games.count_by(it => it.host, "ann") == 1_000
  expect db.games.count_by(it => it.host, "hal") == 1
}

test "the home screen lists your own games, newest first" with scenarios, test_tabs {
  play(() => {
    (hal, ann) = (joined("hal"), joined("ann"))
    for title in ["Monday", "Tuesday", "Friday"] {
      _ = hal.send(Server.games.host(title, original, 30))
      wait(1m)
    }

    expect hal.open_tab("/").texts(css(".game-card h3")) == ["Friday", "Tuesday", "Monday"]
    expect ann.open_tab("/").is_visible("You aren't in a game yet.")
  })
}

test "a passage that's too short or too long is explained, and stays" with scenarios, test_tabs {
  play(() => {
    hal = joined("hal")
    (tab, passage) = (hal.open_tab("/host"), "word ".repeat(each(4, 81)))
    tab.type("Name of the game", "Friday")
    tab.type("Passage", passage)
    tab.click("Start the game")
    expect tab.is_visible("Enter a passage of 5 to 80 words.") and tab.value("Passage") == passage
    expect hal.send(Server.games.mine()).is_empty()
  })
}

test "a host starts a game with a suggested passage" with scenarios, test_tabs {
  play(() => {
    hal = joined("hal")
    tab = hal.open_tab("/")
    tab.click("Host a game")
    tab.type("Name of the game", "Friday")
    tab.type("Passage", "One, two — three.")
    expect tab.has_text(css(".word-count"), "3 words")
    tab.click("Suggest a passage")
    tab.click("Replace it")
    tab.click("Start the game")
    expect tab.address() == "/games/{hal.send(Server.games.mine())[0].code}"
  })
}

test "a suggestion doesn't wipe out the host's own passage" with scenarios, test_tabs {
  play(() => {
    tab = joined("hal").open_tab("/host")
    tab.type("Passage", original)
    tab.click("Suggest a passage")
    expect tab.screen().contains(original)
  })
}

const public_warning = "Anyone can read the suggested passages. Write your own to keep it secret."

test "a host is warned that a suggested passage is public" with scenarios, test_tabs {
  play(() => {
    tab = joined("hal").open_tab("/host")
    expect not tab.is_visible(public_warning)
    tab.click("Suggest a passage")
    expect tab.is_visible(public_warning)
    tab.type("Passage", original)
    expect not tab.is_visible(public_warning)
  })
}

type Filling = suggests | pastes_a_suggestion | restyles | adds_a_word | types_anew | clears

test "the warning shows just while the field has a suggestion's words, however they got there" (
  steps: [Filling; 5],
) with scenarios, test_tabs {
  play(() => {
    tab = joined("hal").open_tab("/host")
    tab.click("Suggest a passage")
    suggestion = tab.value("Passage")
    var is_public = true
    for step in steps {
      before = tab.value("Passage")
      match step {
        :suggests => {
          tab.click("Suggest a passage")
          if tab.is_visible("Replace it") { tab.click("Replace it") }
        }
        :pastes_a_suggestion => {
          tab.type("Passage", "")
          tab.paste("Passage", suggestion)
        }
        :restyles => tab.type("Passage", " {before.upper_ascii()}!")
        :adds_a_word => tab.type("Passage", "{before} Amen.")
        :types_anew => tab.type("Passage", original)
        :clears => tab.type("Passage", "")
      }

      is_public = step is :suggests | :pastes_a_suggestion or (is_public and step is :restyles)
      expect tab.is_visible(public_warning) == is_public
    }
  })
}

type Drafting = types_anew | adds_a_word | clears | asks_and_keeps | asks_and_replaces

test "a host is asked just when a suggestion would replace words of theirs" (steps: [Drafting; 5])
    with scenarios, test_tabs {
  play(() => {
    tab = joined("hal").open_tab("/host")
    var is_theirs = false
    for step in steps {
      before = tab.value("Passage")
      match step {
        :types_anew => tab.type("Passage", original)
        :adds_a_word => tab.type("Passage", "{before} Amen.")
        :clears => tab.type("Passage", " ")
        :asks_and_keeps | :asks_and_replaces => {
          tab.click("Suggest a passage")
          expect tab.is_visible("Replace your passage?") == is_theirs
          is_kept = is_theirs and step is :asks_and_keeps
          if is_theirs {
            tab.click(if is_kept { "Keep mine" } else { "Replace it" })
          }

          expect (tab.value("Passage") == before) == is_kept
        }
      }

      is_theirs = step is :types_anew | :adds_a_word or (is_theirs and step is :asks_and_keeps)
    }
  })
}

test "only its host deletes a game, and its players are told" with scenarios, test_tabs {
  play(() => {
    SampleGame { code, hal, ann, .. } = lined_up()
    propose(ann, code, [(1, 0)])
    _ = hal.send(Server.games.host("Monday", original, 30))
    (hosts_tab, tab) = (hal.open_tab("/"), ann.open_tab("/games/{code}"))
    expect hosts_tab.texts(css(".game-card .badge")) == ["Copying", "Tracing the tree"]
    expect not tab.is_visible("Delete this game")
    expect ann.send(Server.games.delete(code)) fails e and e.kind is :forbidden

    hosts_tab.visit("/games/{code}")
    hosts_tab.click("Delete this game")
    hosts_tab.click("Delete it")
    expect hosts_tab.address() == "/" and hosts_tab.texts(css(".game-card h3")) == ["Monday"]
    expect becomes_true(5s, () => tab.screen().contains("its host has deleted it"))
    expect ann.send(Server.games.mine()).is_empty()
  })
}

test "deleting a game deletes every round" with scenarios {
  play(() => {
    SampleGame { code, hal, ann, bo, cy } = in_anns_round()
    hal.send(Server.games.delete(code))
    for person in [hal, ann, bo, cy] {
      for round in 1..=2 {
        expect person.send(Server.overview.of(code, round)) fails e and e.kind is :not_found
      }
    }
  })
}
