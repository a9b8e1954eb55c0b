// The ways out of a round or a game, each of which asks first.
import icons { Icon }
import router
import widgets/dialog
import ../../src/games
import ../../src/overview { Overview }
import ../../src/rounds

pub view GameFooter(game: Overview) {
  <footer class="row">
    if game.is_host and game.round > 1 and game.stage is :copying(_) | :guessing(_) {
      <AskFirstButton
        question="Call off round {game.round}?"
        detail="It will give no points, and nobody will see its texts or trees again."
        accept="Call it off"
        decline="Play on"
        on.confirm={await Server.rounds.call_off(game.code, game.round)}
      >
        <Icon name={icons.ban}/>"Call off this round"
      </AskFirstButton>
    }
    if game.is_host {
      <AskFirstButton
        question="Delete this game?"
        detail="All its rounds, with their copies, trees and standings, will be gone for everyone."
        accept="Delete it"
        on.confirm={
          await Server.games.delete(game.code)
          router.replace("/")
        }
      >
        <Icon name={icons.trash_2}/>"Delete this game"
      </AskFirstButton>
    } else {
      // The setter of a round that's being played has this too, and the server tells them why not.
      <AskFirstButton
        question="Leave this game?"
        detail="You can only come back while its code admits people, and if there's room."
        accept="Leave it"
        decline="Stay"
        on.confirm={
          await Server.games.leave(game.code)
          router.replace("/")
        }
      >
        <Icon name={icons.log_out}/>"Leave this game"
      </AskFirstButton>
    }
  </footer>
}

view AskFirstButton(
  question: Str,
  detail: Str,
  accept: Str,
  decline: Str? = none,
  children: view(),
  on.confirm,
) {
  fn ask() {
    if await dialog.confirm(
      question,
      detail: detail,
      accept: accept,
      decline: decline,
      is_destructive: true,
    ) {
      await on.confirm()
    }
  }

  <button class="ghost small muted" on.click={await ask()}>children()</button>
}
