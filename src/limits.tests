// Both sides of each limit on what people type. The calls are written out as JSON, since `Server`
// can't make one whose arguments don't fit their types.
import test_tabs
import server/scenarios { Reply, TestClient }
import ./games
import ./main { play }
import ./support/accounts { joined }
import ./support/moves { desk_of, hosted, seated }
import ./support/screens { put_text_away }

const passage = "the old grey goose ate maps"

fn post_game(host: TestClient, title: Str, text: Str, seconds: Int) -> Reply {
  body = "\{\"title\":\"{title}\",\"passage\":\"{text}\",\"look_seconds\":{seconds}\}"
  host.post("/_calls/games/host", body)
}

test "a passage can have 4,000 bytes, and no more" with scenarios {
  play(() => {
    hal = joined("hal")
    expect post_game(hal, "Friday", "a b c d " + "e".repeat(3_992), 30).status() == 200
    expect post_game(hal, "Friday", "a b c d " + "e".repeat(3_993), 30)
      .contains("Enter a passage of 5 to 80 words.")
    expect hal.send(Server.games.mine()).size == 1
  })
}

test "a game's name can have 60 characters, however many bytes they take" with scenarios {
  play(() => {
    hal = joined("hal")
    expect post_game(hal, "é".repeat(60), passage, 30).status() == 200
    expect post_game(hal, "é".repeat(61), passage, 30)
      .contains("Give the game a name of up to 60 characters.")
    expect hal.send(Server.games.mine()).size == 1
  })
}

test "a look can last from 10 to 120 seconds" with scenarios {
  play(() => {
    hal = joined("hal")
    for seconds in [10, 120] {
      expect post_game(hal, "Friday", passage, seconds).status() == 200
    }

    for seconds in [9, 121] {
      expect post_game(hal, "Friday", passage, seconds).contains("Allow from 10 to 120 seconds.")
    }

    expect hal.send(Server.games.mine()).size == 2
  })
}

test "a copy of 121 words is refused, and its writer can then hand in 120"
    with scenarios, test_tabs {
  play(() => {
    (_, code) = hosted(passage: passage)
    ann = seated("ann", code)
    tab = ann.open_tab("/games/{code}")
    tab.click("Show me the text")
    put_text_away(tab)

    too_long = "goose ".repeat(121)
    body = "\{\"code\":\"{code}\",\"round\":1,\"text\":\"{too_long}\"\}"
    expect ann.post("/_calls/copying/hand_in", body).contains("Write from 1 to 120 words.")
    tab.type("Your copy", too_long)
    tab.click("Hand in my copy")
    expect tab.is_visible("Write from 1 to 120 words.")

    tab.type("Your copy", "goose ".repeat(120))
    tab.click("Hand in my copy")
    expect desk_of(ann, code) == :handed_in("goose ".repeat(120))
  })
}
