// A game at its newest round, unless that began while a reveal was being read.
import ../../src/overview { Overview }
import ./following { Following }
import ./layout { Shell }
import ./round_view { RoundView }

view GameScreen(code: Text) at "/games/{code}" in Shell {
  live newest = await Server.overview.of(code)
  var last_reveal: Overview? = none
  live game = if @last_reveal is some(earlier) and earlier.round < @newest.round {
    Overview { ..earlier, schedule: @newest.schedule }
  } else {
    @newest
  }

  task hold_reveal {
    run while @game.stage is :revealed(_)
    restart on @game.round

    @last_reveal = @game
  }

  <Following game={@newest}/>

  // Nothing on the screen is carried from one round to the next, not even an open question.
  <RoundView key={@game.round} game={@game} on.go_to_newest={@last_reveal = none}/>
}
