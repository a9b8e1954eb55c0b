// Half-written copies, which this browser keeps for as long as they can be handed in.
import json { Json }
import storage
import ../../src/overview { Overview }
import ./browser_key { browser_key }

// Each draft, by its round's `browser_key`. A slot is one account's own, and a sign-out erases it.
data Drafts { texts: Map<Text, Text> = Map() }

Drafts is Json

live drafts = storage.slot("drafts", Drafts {}, shows_notice: false)

pub fn draft_for(code: Str, round: Int) -> Text {
  @drafts.value.texts.get(browser_key(code, round)) else ""
}

pub fn keep_draft(code: Str, round: Int, text: Text) {
  key = browser_key(code, round)
  @drafts.change(it => it.texts[key] = copy text)
}

pub fn drop_draft(code: Str, round: Int) {
  key = browser_key(code, round)
  if @drafts.value.texts.has(key) {
    @drafts.change(it => { _ = it.texts.swap_remove(key) })
  }
}

// Drops a game's drafts once it's too late for them. A copy may be handed in from another device,
// or its reply lost, or the copying may end first.
pub view DraftSweeper(game: Overview) {
  live may_hand_in = game.stage is :copying(:waiting(_) | :reading(_, _) | :writing)
  live last_closed = if @may_hand_in { game.round - 1 } else { game.round }

  task sweep {
    restart on @last_closed

    for round in 1..=@last_closed { drop_draft(game.code, round) }
  }
}
