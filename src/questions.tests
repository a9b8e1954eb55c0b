// The buttons that ask first.
import test_tabs { BrowserTab, css }
import server/scenarios { wait }
import ./lineup
import ./main { play }
import ./overview
import ./results
import ./support/moves { take_turn }
import ./support/sample_game { SampleGame, gathered }

fn expect_declined(game: SampleGame, tab: BrowserTab, button: Str, answer: Str) {
  before = game.hal.send(Server.overview.of(game.code))
  tab.click(button)
  expect tab.count(css("dialog[open]")) == 1
  tab.click(answer)
  wait(3s)
  expect tab.count(css("dialog[open]")) == 0 and tab.is_enabled(button)
  expect game.hal.send(Server.overview.of(game.code)) == before
}

test "a question that's declined goes, and leaves the game as it was" with scenarios, test_tabs {
  play(() => {
    game = gathered(passage: "the old grey goose ate maps")
    SampleGame { code, hal, ann, bo, .. } = game
    for player in [ann, bo] { _ = take_turn(player, code, "A goose") }
    tab = hal.open_tab("/games/{code}")
    expect_declined(game, tab, "End the copying", "Wait")
    expect_declined(game, tab, "Delete this game", "Cancel")

    hal.send(Server.lineup.end_copying(code, 1, 1))
    tab.reload()
    expect_declined(game, tab, "Reveal the true tree", "Wait")

    hal.send(Server.results.reveal_truth(code, 1, 3))
    tab.reload()
    expect_declined(game, tab, "Play another round", "Cancel")

    game.start_round("ann", ann, 2)
    tab.reload()
    expect_declined(game, tab, "Call off this round", "Play on")
  })
}
