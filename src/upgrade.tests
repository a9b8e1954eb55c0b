// What an earlier release left in a browser still opens. test/saved_before_rounds.mjs does the same
// for the server's data.
import test_tabs { open_blank_tab }
import server/scenarios { kill, start }
import ./games
import ./invitations
import ./main { play }
import ./results
import ./rounds
import ./support/accounts { joined }
import ./support/moves { copy_all, desk_of, id_of, seated }
import ./support/sample_game { second_passage }
import ./support/screens { put_text_away }

test "texts that were put away offline stay away after an upgrade, and each game has its draft"
    with scenarios, test_tabs {
  play(() => {
    hal = joined("hal")
    [first, second] = ["Monday", "Friday"].map(
      title => hal.send(Server.games.host(title, second_passage, 120))
    ) else never
    (ann, bo) = (seated("ann", second), seated("bo", second))
    _ = ann.send(Server.invitations.accept(first))
    _ = copy_all(second, 1, hal, [ann, bo])
    hal.send(Server.results.reveal_truth(second, 1, 2))
    hal.send(Server.rounds.choose_setter(second, 2, id_of("hal", hal, second)))
    hal.send(Server.rounds.start(second, 2, second_passage, 120))

    drafts: List<(Text, Text)> = [(first, "the old gray"), (second, "the old grey goat")]
    for (code, draft) in drafts {
      tab = ann.open_tab("/games/{code}")
      tab.click("Show me the text")
      tab.set_network(:offline)
      put_text_away(tab)
      tab.type("Your copy", draft)
      tab.close()
      open_blank_tab(browser: ann.name).set_network(:ok)
    }

    // Releases have stored just this, so a later one has to go on reading it.
    home = ann.open_tab("/")
    expect home.stored(:local, "ended_looks") == "\{\"codes\":[\"{first}\",\"{second}/2\"]\}"
    expect home.stored(:local, "drafts")
      == "\{\"texts\":\{\"{first}\":\"the old gray\",\"{second}/2\":\"the old grey goat\"\}\}"

    kill()
    start([])
    for (code, draft) in drafts {
      expect desk_of(ann, code) is :reading(_, _)
      tab = ann.open_tab("/games/{code}")
      expect not tab.screen().contains("goose") and tab.value("Your copy") == draft
    }
  })
}
