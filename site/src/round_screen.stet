// One round of a game, at an address of its own.
import router
import ../../src/overview
import ./following { Following }
import ./layout { Shell }
import ./round_view { RoundView }

view RoundScreen(code: Text, round: Int) at "/games/{code}/rounds/{round}" in Shell {
  live game = await Server.overview.of(code, round)

  <Following game={@game}/>
  <RoundView game={@game} on.go_to_newest={router.push("/games/{code}")}/>
}
