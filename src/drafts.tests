// A half-written copy is kept in its writer's browser, and the server never hears of it.
import test_tabs { BrowserTab, css, open_tab }
import server/scenarios { becomes_true, wait }
import ./account
import ./copying
import ./games
import ./invitations
import ./lineup
import ./main { play }
import ./overview
import ./support/accounts { joined, sign_in_by_form, signed_in }
import ./support/moves { hosted, original, seated, take_turn }
import ./support/screens { is_stored, put_text_away }

const nine_words = "On the third night of frost the abbot's goose"

fn take_look(tab: BrowserTab) {
  tab.click("Show me the text")
  put_text_away(tab)
}

// The text is in the field and is counted, and no notice quotes it or says that anything was lost.
fn expect_draft(tab: BrowserTab, text: Str, words: Int) {
  expect tab.value("Your copy") == text
  expect tab.is_visible("{words.with_noun("word", "words")}. Capitals and punctuation don't count.")
  expect not tab.is_visible("Dismiss")
    and tab.texts(css("[role=alert], [role=status]")).all(it => it.is_blank())
}

test "a half-written copy is still in its field after a reload, or a visit to the list of games"
    with scenarios, test_tabs {
  play(() => {
    (hal, code) = hosted()
    other_code = hal.send(Server.games.host("Monday", original, 30))
    ann = seated("ann", code)
    _ = ann.send(Server.invitations.accept(other_code))
    tab = ann.open_tab("/games/{code}")
    take_look(tab)
    tab.type("Your copy", nine_words)
    tab.reload()
    expect_draft(tab, nine_words, 9)

    tab.click("The Copyists' Family Tree")
    tab.click(css("a[href='/games/{code}']"))
    expect_draft(tab, nine_words, 9)

    hosts_tab = hal.open_tab("/games/{code}")
    expect hosts_tab.texts(css(".people .badge")) == ["Host", "At work"]
    expect not hosts_tab.received_text().contains("frost")

    tab.visit("/games/{other_code}")
    take_look(tab)
    expect_draft(tab, "", 0)
  })
}

test "whoever signs in next on that browser doesn't see the draft" with scenarios, test_tabs {
  play(() => {
    (_, code) = hosted()
    (tab, _) = (seated("ann", code).open_tab("/games/{code}"), seated("bo", code))
    take_look(tab)
    tab.type("Your copy", nine_words)
    tab.click("Sign out")

    // Ann's desk is the only one.
    wait(3m)
    sign_in_by_form(tab, "bo", "a-password")
    tab.visit("/games/{code}")
    take_look(tab)
    expect_draft(tab, "", 0)
    expect not tab.screen().contains("frost")
  })
}

test "a browser that can't store anything still lets a player write and hand in"
    with scenarios, test_tabs {
  play(() => {
    (_, code) = hosted()
    tab = seated("ann", code).open_tab("/games/{code}")
    tab.set_storage_full(true)
    take_look(tab)
    tab.type("Your copy", nine_words)
    expect_draft(tab, nine_words, 9)
    tab.click("The Copyists' Family Tree")
    tab.back()
    expect_draft(tab, nine_words, 9)
    tab.click("Hand in my copy")
    expect tab.is_visible("Your copy is in") and tab.is_visible(nine_words)
  })
}

test "Back shows what was typed in another tab meanwhile" with scenarios, test_tabs {
  play(() => {
    (_, code) = hosted()
    ann = seated("ann", code)
    tab = ann.open_tab("/games/{code}")
    take_look(tab)
    tab.type("Your copy", "A goose")
    tab.click("The Copyists' Family Tree")
    ann.open_tab("/games/{code}").type("Your copy", nine_words)
    tab.back()
    expect_draft(tab, nine_words, 9)
  })
}

type Ending = leaves_before_reply | hands_in_elsewhere | is_cut_off

test "a draft is dropped once it can't be handed in any more" with scenarios, test_tabs {
  play(() => {
    (hal, code) = hosted()
    for name in ["bo", "cy"] { _ = take_turn(seated(name, code), code, "A goose") }
    ann = seated("ann", code)
    tab = ann.open_tab("/games/{code}")
    take_look(tab)
    tab.type("Your copy", nine_words)
    expect is_stored(tab, "frost")
    match each(Ending.all) {
      :leaves_before_reply => {
        tab.set_network(:late_reply(1s), only: "hand_in")
        tab.click("Hand in my copy")
        tab.click("The Copyists' Family Tree")
      }
      :hands_in_elsewhere => ann.send(Server.copying.hand_in(code, 1, "A gander"))
      :is_cut_off => hal.send(Server.lineup.end_copying(code, 1, 1))
    }

    expect becomes_true(5s, () => not is_stored(tab, "frost"))
  })
}

test "if a session ends, only its own user gets the draft back" with scenarios, test_tabs {
  play(() => {
    (_, code) = hosted()
    (tab, _) = (seated("ann", code).open_tab("/games/{code}"), seated("bo", code))
    take_look(tab)
    tab.type("Your copy", nine_words)
    signed_in("ann").send(Server.account.change_password("a-password", "another-password"))
    wait(3m)
    expect tab.is_visible("Your session has ended.") and not tab.screen().contains("frost")
    if each(true, false) {
      sign_in_by_form(tab, "ann", "another-password")
      expect_draft(tab, nine_words, 9)
    } else {
      sign_in_by_form(tab, "bo", "a-password")
      take_look(tab)
      expect_draft(tab, "", 0)
    }
  })
}

type Writer = ann | bo

// What may happen in one browser, while two people each have a copy to write in two games.
type Event =
  | types
  | clears
  | reloads
  | goes_back
  | comes_back_by_link
  | opens_other_game
  | opens_new_tab
  | types_in_other_tab
  | hands_in(reloads_before_reply: Bool)
  | signs_out_for(Writer)

test "whatever happens, a field has just what its writer last typed in that game" (
  events: [Event; 8],
) with scenarios, test_tabs {
  play(() => {
    (hal, clients) = (joined("hal"), Writer.all.map(writer => joined(writer.name)))
    codes = ["Monday", "Friday"].map(title => hal.send(Server.games.host(title, original, 30)))
    for client in clients {
      for code in codes {
        _ = client.send(Server.invitations.accept(code))
        client.send(Server.copying.look(code, 1))
      }

      wait(3m)
    }

    var writer = Writer.ann, game = 0, tab = open_tab("/games/{codes[0]}")
    var drafts = ["", ""].map(text => Text(text)), copies = Map<(Writer, Int), Text>()
    var dropped = List<Text>()
    sign_in_by_form(tab, writer.name, "a-password")

    for number, event in [Event.types] + events[..] {
      (address, text) = ("/games/{codes[game]}", "Draft {number} of nine")
      is_writing = not copies.has((writer, game))
      match event {
        :types | :clears => if is_writing {
          drafts[game] = if event is :types { text } else { "" }
          tab.type("Your copy", drafts[game])
        }
        :reloads => tab.reload()
        :goes_back => {
          tab.click("The Copyists' Family Tree")
          tab.back()
        }
        :comes_back_by_link | :opens_other_game => {
          if event is :opens_other_game { game = 1 - game }
          tab.click("The Copyists' Family Tree")
          tab.click(css("a[href='/games/{codes[game]}']"))
        }
        :opens_new_tab => {
          tab.close()
          tab = open_tab(address)
        }
        :types_in_other_tab => if is_writing {
          tab.click("The Copyists' Family Tree")
          other = open_tab(address)
          other.type("Your copy", text)
          other.close()
          drafts[game] = text
          tab.back()
        }
        :hands_in(reloads_before_reply) => if not drafts[game].is_empty() {
          if reloads_before_reply { tab.set_network(:late_reply(5s), only: "hand_in") }
          tab.click("Hand in my copy")
          if reloads_before_reply {
            tab.set_allowed(:dialogs, true)
            tab.reload()

            // This is about the reply that never came. It's final once the page has asked the
            // server.
            wait(15s)
            expect tab.screen()
              .contains("Your last change may not have been saved before you left.")
            tab.click("Dismiss")
          }

          dropped.push(drafts[game])
          copies[(writer, game)] = replace(edit drafts[game], "")
        }
        :signs_out_for(next) => {
          tab.click("Sign out")
          for edit draft in drafts {
            if not draft.is_empty() { dropped.push(replace(edit draft, "")) }
          }

          writer = next
          sign_in_by_form(tab, writer.name, "a-password")
          tab.visit(address)
        }
      }

      stage = clients[Int(writer)].send(Server.overview.of(codes[game])).stage
      if copies.get((writer, game)) is some(handed_in) {
        expect stage == :copying(:handed_in(handed_in)) and tab.is_visible("Your copy is in")
      } else {
        expect stage == :copying(:writing)
        expect_draft(tab, drafts[game], if drafts[game].is_empty() { 0 } else { 4 })
      }

      for gone in dropped { expect not is_stored(tab, gone) }
    }
  })
}
