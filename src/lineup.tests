import tasks
import test_tabs { BrowserTab, css }
import server/backend { fake_user }
import server/private_rows { Private }
import server/saved_state
import server/scenarios { becomes_true }
import ./copying
import ./games { NewGame }
import ./invitations
import ./main { play }
import ./overview
import ./results
import ./state { Game, Part, Round, Seat }
import ./support/accounts { joined }
import ./support/moves { copy_all, host_for, hosted, original, seated, take_turn, texts_of }
import ./support/sample_game { gathered }
import ./support/screens { put_text_away }

test "only the setter ends the copying, once, and not before there are two copies" with scenarios {
  play(() => {
    (hal, code) = hosted()
    (ann, bo, end) =
      (seated("ann", code), seated("bo", code), Server.lineup.end_copying(code, 1, 1))
    _ = take_turn(ann, code, "A goose")
    expect hal.send(end) fails e and e.message.contains("Wait for two copies")
    _ = take_turn(bo, code, "A gander")
    expect ann.send(end) fails e and e.message == "Only the round's setter can do that."
    expect joined("mal").send(end) fails e and e.kind is :not_found
    hal.send(end)
    expect hal.send(end) fails e and e.message == "The copying has already ended."

    texts = texts_of(ann, code)
    expect texts[0] == original and texts[1..].sorted() == ["A gander", "A goose"]
    expect texts_of(hal, code) == texts
  })
}

test "the copying doesn't end on someone whom the setter hasn't seen arrive" with scenarios {
  play(() => {
    (hal, code) = hosted()
    for name in ["ann", "bo"] { _ = take_turn(seated(name, code), code, "A goose") }
    cy = seated("cy", code)
    expect hal.send(Server.lineup.end_copying(code, 1, 0)) fails e
      and e.message.contains("just joined")
    hal.send(Server.lineup.end_copying(code, 1, 1))
    expect cy.send(Server.copying.look(code, 1)) fails e
      and e.message == "The setter has ended the copying."
  })
}

test "a copy that races the end of the copying is either lined up or refused" with scenarios {
  play(() => {
    (hal, code) = hosted()
    for name in ["ann", "bo"] { _ = take_turn(seated(name, code), code, "A goose") }
    cy = seated("cy", code)
    cy.send(Server.copying.look(code, 1))
    cy.send(Server.copying.put_away(code, 1))
    simulate(only: [], () => {
      replies = tasks.map_index(2, i => match i {
        0 => cy.post_call(Server.copying.hand_in(code, 1, "A gander"))
        else => hal.post_call(Server.lineup.end_copying(code, 1, 1))
      })

      is_lined_up = texts_of(cy, code).has("A gander")
      expect is_lined_up == (replies[0].status() == 200)
      expect is_lined_up or replies[0].contains("The setter has ended the copying.")
    })
  })
}

test "the letters don't follow the order of the copying, or who copied" with scenarios {
  play(() => {
    (hal, ann, bo) = (joined("hal"), joined("ann"), joined("bo"))
    var ann_is_first = 0
    for _ in 0..20 {
      code = host_for(hal, [ann, bo])
      if copy_all(code, 1, hal, [ann, bo])[0].letter == "A" { ann_is_first += 1 }
    }

    expect 2 <= ann_is_first <= 18
  })
}

// A game in which each player in turn has copied the one before. Each text is its author's number.
fn copied_in_a_chain(copies: Int) -> State {
  var db = State {}
  started = Moment.epoch()
  first = Round { setter_id: "0", look_seconds: 30 }
  db.games.insert("G", Game { title: "Friday", host_id: "0", started, rounds: [first] })
  for number in 0..=copies {
    key: state.PlayerKey = ("G", 1, "{number}")
    part = Part { turn: :handed_in(started + 1m * number) }
    db.seats.insert(("G", "{number}"), Seat { joined: started }.with_part(1, part))
    db.versions.insert(key, Private<Text>("G", "{number}"))
    if number > 0 { db.parents.insert(key, Private<Text>("G", "{number - 1}")) }
  }

  db
}

fn order_for(copied: State, seed: Int) -> List<Text> {
  var db = copy copied, tx = saved_state.fake_tx("0", Moment.epoch())

  // allow(lost-edit): only the lineup is wanted.
  Ending { code: "G", round: 1, unfinished: 0, seed }.save(fake_user("0"), edit db, edit tx)
  (db.lineups.get(("G", 1)) else never).texts
}

test "every order of four copies is about as likely as any other" {
  copied = copied_in_a_chain(4)
  var times = Map<List<Text>, Int>()
  for seed in 0..4_800 { times.get_or_insert(order_for(copied, seed), 0) += 1 }

  // Each is expected 200 times, give or take 14.
  expect times.size == 24
  for _, count in times { expect 150 < count < 250 }
}

test "in the largest game, any copy may get any letter" {
  copied = copied_in_a_chain(limits.max_players)
  var seen = Set<(Int, Text)>()
  for seed in 0..400 {
    for version, text in order_for(copied, seed) { seen.add((version, text)) }
  }

  expect seen.size == 1 + 26 * 26
}

test "the same people in the same order get each lineup of three, in one game or another"
    with scenarios {
  play(() => {
    (hal, players) = (joined("hal"), ["ann", "bo", "cy"].map(name => joined(name)))
    var lineups = Set<List<Text>>()
    for _ in 0..80 {
      code = host_for(hal, players)
      _ = copy_all(code, 1, hal, players)
      lineups.add(texts_of(hal, code))
      if lineups.size == 6 { break }
    }

    expect lineups.size == 6
  })
}

type Scribe = ann | bo | cy | di | ed

// A move is whatever that player has to do next. The clock may be set back.
type RelayStep = moves(Scribe, seed: u8) | clock_moves(seconds: i8)

fn stage_for(db: State, id: Str, now: Moment) -> overview.Stage {
  overview.of(fake_user(id), db, now, "G").stage
}

// The true tree is only checked for a loop as it's built, so this tries to make that check fail.
test "however turns overlap and the clock moves, the reveal has what each player read" (
  steps: [RelayStep; 40],
) {
  var db = State {}, now = Moment.epoch() + 12h, tx = saved_state.fake_tx("hal", now)
  var read_by = Map<Text, Text>(), copies = List<Text>()
  hal = fake_user("hal")
  _ = NewGame { code: "G", title: "Friday", passage: original, look_seconds: 30 }.save(
    hal,
    edit db,
    edit tx,
  )

  for step in steps {
    match step {
      :clock_moves(seconds) => now += 1s * Int(seconds)
      :moves(scribe, seed) => {
        (id, user) = (scribe.name, fake_user(scribe.name))
        tx = saved_state.fake_tx(id, now)
        _ = invitations.accept(user, edit db, edit tx, "G")
        :copying(desk) = stage_for(db, id, now) else never
        match desk {
          :waiting(none) => {
            copying.start_look(user, edit db, edit tx, "G", 1, seed)
            :copying(:reading(text, _)) = stage_for(db, id, now) else never
            read_by[id] = text
          }
          :reading(_, _) => copying.put_away(user, edit db, edit tx, "G", 1)
          :writing => {
            copying.hand_in(user, edit db, edit tx, "G", 1, "By {id}")
            copies.push(id)
          }
          :waiting(some(_)) | :handed_in(_) => {}
        }
      }
    }
  }

  if copies.size < 2 { return }
  Ending { code: "G", round: 1, unfinished: 5, seed: 1 }.save(hal, edit db, edit tx)
  results.reveal_truth(hal, edit db, "G", 1, 5)
  :revealed(shown) = stage_for(db, "hal", now) else never
  expect shown.texts.size == 1 + copies.size
  for id in copies {
    version = shown.texts.find("By {id}") else never
    expect read_by.get(id) == shown.texts[shown.truth.parent_of(version) else never]
  }
}

test "the setter is asked before a slow player is left out" with scenarios, test_tabs {
  play(() => {
    (hal, code) = hosted()
    tab = hal.open_tab("/games/{code}")
    expect tab.is_disabled("End the copying")
    for name in ["ann", "bo"] { _ = take_turn(seated(name, code), code, "A goose") }
    slow = seated("cy", code).open_tab("/games/{code}")
    slow.click("Show me the text")
    put_text_away(slow)
    slow.type("Your copy", "The grey")
    expect becomes_true(5s, () => tab.is_visible("Copies handed in: 2 of 3"))

    tab.click("End the copying")
    expect tab.has_text(css("dialog"), "1 player hasn't handed in a copy")
    tab.click("End it now")
    expect becomes_true(5s, () => slow.screen().contains("Flanders"))
    expect slow.screen().contains("before your copy was in")
      and not tab.screen().contains("your copy")
  })
}

// The words in a version's row that are replaced, inserted and deleted.
fn marked(tab: BrowserTab, letter: Str) -> List<Text> {
  ["mark", "ins", "del"].map(tag => tab.texts(css("[data-version='{letter}'] {tag}")).join(" "))
}

test "the lineup highlights each difference, from any base" with scenarios, test_tabs {
  play(() => {
    game = gathered()
    [anns, bos, cys] = game.copy_round_one() else never
    tab = game.ann.open_tab("/games/{game.code}")
    tab.click(each("Lined up", "One by one"))
    expect marked(tab, "Ω") == ["", "", ""]
    expect marked(tab, anns.letter) == ["gray", "", ""]
    expect marked(tab, bos.letter) == ["gray", "", "half"]
    expect marked(tab, cys.letter) == ["stole France", "old", ""]

    tab.type("Compare with", bos.letter)
    expect marked(tab, "Ω") == ["grey", "half", ""]
    expect marked(tab, anns.letter) == ["", "half", ""]
  })
}

test "the shared mistakes are listed with the copies that have them" with scenarios, test_tabs {
  play(() => {
    game = gathered()
    [anns, bos, _] = game.copy_round_one() else never
    tab = game.hal.open_tab("/games/{game.code}")
    tab.click("Shared mistakes")
    expect tab.texts(css(".families .seal")) == [anns.letter, bos.letter].sorted()
    expect tab.texts(css(".families .changes li")) == ["grey → gray"]
  })
}

test "each mark has a tip, and a word that has moved is left out and added"
    with scenarios, test_tabs {
  play(() => {
    (hal, code) = hosted(passage: "the old grey goose ate maps")
    players = [seated("ann", code), seated("bo", code)]
    written: List<Text> = ["the old gray goose ate maps", "the grey goose ate old maps"]
    [anns, bos] = copy_all(code, 1, hal, players, written: written) else never
    tab = hal.open_tab("/games/{code}")
    expect marked(tab, anns.letter) == ["gray", "", ""]
    expect marked(tab, bos.letter) == ["", "old", "old"]
    expect tab.attribute(css("#aligned mark"), "data-tip") == "Replaces “grey” in {anns.letter}"
    expect tab.attribute(css("#aligned del"), "data-tip") == "Left out in {bos.letter}"
    expect tab.attribute(css("#aligned ins"), "data-tip") == "Added in {bos.letter}"

    tab.click("Shared mistakes")
    expect tab.is_visible("No two versions differ from the original in the same way.")
  })
}

test "a mistake that was handed down is shown in every tab, on its link and at the reveal"
    with scenarios, test_tabs {
  play(() => {
    (hal, code) = hosted(passage: "the old grey goose ate maps")
    players = [seated("ann", code), seated("bo", code)]
    written: List<Text> = ["the old gray ate maps", "the old gray goose ate maps"]

    // The first to look reads the original, so the reveal has this link.
    letter = copy_all(code, 1, hal, players, written: written)[0].letter

    tab = hal.open_tab("/games/{code}")
    for name in ["Lined up", "One by one"] {
      tab.click(name)
      expect marked(tab, letter) == ["gray", "", "goose"]
    }

    tab.click("Shared mistakes")
    expect tab.texts(css(".families .seal")) == ["A", "B"]
    expect tab.texts(css(".families .changes li")) == ["grey → gray"]

    changes: List<Text> = ["grey → gray", "− goose"]
    tab.type("Parent of {letter}", "the original")
    expect tab.texts(css("[data-choice='{letter}'] .changes li")) == changes
    expect tab.texts(css("[data-choice='{letter}'] .cost")) == ["2 changes"]

    hal.send(Server.results.reveal_truth(code, 1, 2))
    expect becomes_true(5s, () => tab.is_visible("How the passage came down"))
    expect tab.texts(css("[data-descent='{letter}'] .changes li")) == changes
  })
}

fn words_by(author: Int, count: Int) -> Text {
  List.filled_by(count, i => "scribe{author}word{i}").join(" ")
}

// Long and short texts with no word in common have a great many shortest ways. To time each screen,
// run this with `stet profile`.
test "the largest game is lined up and revealed" with scenarios, test_tabs {
  set_time_limit(120s)
  play(() => {
    (hal, code) = hosted(passage: words_by(0, limits.max_passage_words))
    players = List.filled_by(limits.max_players, i => seated("player{i + 1}", code))
    written = List.filled_by(players.size, i => {
      words_by(i + 1, if i % 2 == 0 { 60 } else { limits.max_copy_words })
    })

    copies = copy_all(code, 1, hal, players, written: written)
    (short, long) = (copies[0].letter, copies[1].letter)

    tab = hal.open_tab("/games/{code}")
    tab.type("Compare with", long)
    expect tab.count(css("[data-version='{short}'] :is(mark, del)")) == 120
    tab.type("Parent of {short}", long)
    expect tab.count(css(".choices .changes li")) == 120
    hal.send(Server.results.reveal_truth(code, 1, 26))
    tab.reload()

    // The first to look read the original.
    expect tab.count(css("[data-descent='{short}'] .changes li")) == 80
  })
}
