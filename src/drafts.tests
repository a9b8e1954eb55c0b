// A half-written copy is kept in its writer's browser, and the server never hears of it.
import test_tabs { BrowserTab, css }
import server/scenarios { wait }
import ./account { sign_in_by_form }
import ./games { hosted, original, seated }
import ./main { play }
import ./invitations

const nine_words = "On the third night of frost the abbot's goose"

fn take_look(tab: BrowserTab) {
  tab.click("Show me the text")
  tab.click("I have it. Put it away")
}

// The text is in the field and is counted, and no notice quotes it or says that anything was lost.
fn expect_draft(tab: BrowserTab, text: Str, words: Int) {
  expect tab.value("Your copy") == text
  expect tab.is_visible("{words.with_noun("word", "words")}. Capitals and punctuation don't count.")
  expect not tab.is_visible("Dismiss")
    and tab.texts(css("[role=alert], [role=status]")).all(it => it.is_blank())
}

test "a half-written copy is still in its field after a reload, or a visit to the list of games"
    with scenarios, test_tabs {
  play(() => {
    (hal, code) = hosted()
    other_code = hal.send(Server.games.host("Monday", original, 30))
    ann = seated("ann", code)
    _ = ann.send(Server.invitations.accept(other_code))
    tab = ann.open_tab("/games/{code}")
    take_look(tab)
    tab.type("Your copy", nine_words)
    tab.reload()
    expect_draft(tab, nine_words, 9)

    tab.click("The Copyists' Family Tree")
    tab.click(css("a[href='/games/{code}']"))
    expect_draft(tab, nine_words, 9)

    hosts_tab = hal.open_tab("/games/{code}")
    expect hosts_tab.texts(css(".people .badge")) == ["Host", "At work"]
    expect not hosts_tab.received_text().contains("frost")

    tab.visit("/games/{other_code}")
    take_look(tab)
    expect_draft(tab, "", 0)
  })
}

test "whoever signs in next on that browser doesn't see the draft" with scenarios, test_tabs {
  play(() => {
    (_, code) = hosted()
    (tab, _) = (seated("ann", code).open_tab("/games/{code}"), seated("bo", code))
    take_look(tab)
    tab.type("Your copy", nine_words)
    tab.click("Sign out")

    // Ann's desk is the only one.
    wait(3m)
    sign_in_by_form(tab, "bo", "a-password")
    tab.visit("/games/{code}")
    take_look(tab)
    expect_draft(tab, "", 0)
    expect not tab.screen().contains("frost")
  })
}

test "a browser that can't store anything still lets a player write and hand in"
    with scenarios, test_tabs {
  play(() => {
    (_, code) = hosted()
    tab = seated("ann", code).open_tab("/games/{code}")
    tab.set_storage_full(true)
    take_look(tab)
    tab.type("Your copy", nine_words)
    expect_draft(tab, nine_words, 9)
    tab.click("Hand in my copy")
    expect tab.is_visible("Your copy is in") and tab.is_visible(nine_words)
  })
}
