import test_tabs { css }
import server/scenarios { anonymous, kill, start, wait }
import ./account { joined }
import ./main { play }

test "a game is started once, even if it's sent again after the server is killed" with scenarios {
  play(() => {
    host = joined("hal")
    same_call = host.with_header("idempotency-key", "k1")
    code = same_call.send(Server.games.host("Friday"))
    kill()
    start([])
    expect same_call.send(Server.games.host("Friday")) == code
    expect host.send(Server.games.mine()).size == 1
    expect anonymous().send(Server.games.mine()) fails e and e.kind is :signed_out
  })
}

test "the home screen lists your own games, newest first" with scenarios, test_tabs {
  play(() => {
    (hal, ann) = (joined("hal"), joined("ann"))
    for title in ["Monday", "Tuesday", "Friday"] {
      _ = hal.send(Server.games.host(title))
      wait(1m)
    }

    expect hal.open_tab("/").texts(css(".game-card h3")) == ["Friday", "Tuesday", "Monday"]
    expect ann.open_tab("/").is_visible("You aren't in a game yet.")
  })
}
