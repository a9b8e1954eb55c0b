// A game, as one of its people sees it.
import icons { Icon }
import router
import widgets/dialog
import ../../src/games
import ../../src/overview { Desk, Overview }
import ./desk { PlayerDesk, drop_draft }
import ./game_header { GameHeader }
import ./guessing_view { Guessing }
import ./setter_desk { SetterDesk }
import ./layout { Shell }
import ./people_panel { InviteCard, PeopleCard }
import ./reveal_view { Reveal }

view GameScreen(code: Text) at "/games/{code}" in Shell {
  live game = await Server.overview.of(code)

  // Nothing changes after the reveal.
  task live {
    run while @game.stage is not :revealed(_)

    await Server.follow_changes()
  }

  // A copy may be handed in from another device, or its reply lost, or the copying may end first.
  task forget_draft {
    run while @game.stage is :copying(:handed_in(_)) | :guessing(_) | :revealed(_)

    drop_draft(code, @game.round)
  }

  <title>{@game.title}</title>
  <main class="flow game">
    <GameHeader game={@game}/>
    match @game.stage {
      :copying(desk) => <Copying game={@game} desk={desk}/>
      :guessing(board) => <Guessing game={@game} board={board}/>
      :revealed(results) => <Reveal results={results}/>
    }
    if @game.is_host { <DeleteButton code={code}/> }
  </main>
}

view Copying(game: Overview, desk: Desk) {
  <div class="with-sidebar">
    <div class="stack">
      if game.is_setter and desk is :handed_in(passage) {
        <SetterDesk code={game.code} round={game.round} passage={passage} people={game.people}/>
      } else {
        <PlayerDesk
          code={game.code}
          round={game.round}
          desk={desk}
          look_seconds={game.look_seconds}
        />
      }
    </div>
    <aside class="stack">
      <InviteCard code={game.code}/>
      <PeopleCard people={game.people}/>
    </aside>
  </div>
}

view DeleteButton(code: Str) {
  fn delete() {
    detail = "Its copies, trees and standings will be gone for everyone."
    if await dialog.confirm(
      "Delete this game?",
      detail: detail,
      accept: "Delete it",
      is_destructive: true,
    ) {
      await Server.games.delete(code)
      router.replace("/")
    }
  }

  <footer>
    <button class="ghost small muted" on.click={await delete()}>
      <Icon name={icons.trash_2}/>"Delete this game"
    </button>
  </footer>
}
