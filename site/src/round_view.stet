// A round in any phase, as one of the game's people sees it.
import icons { Icon }
import ../../src/overview { Overview }
import ./copying_view { Copying }
import ./game_footer { GameFooter }
import ./game_header { GameHeader }
import ./guessing_view { Guessing }
import ./next_round { NextRound }
import ./reveal_view { Reveal }

pub view RoundView(game: Overview, on.go_to_newest) {
  live newest = game.schedule.rounds.size

  <title>{game.schedule.title}</title>
  <main class="flow game">
    <GameHeader game={game}/>
    if game.round < @newest {
      <div class="card row">
        <span role="status">"The game has moved on to round {@newest}."</span>
        <button class="primary end" on.click={on.go_to_newest()}>"Go to round {@newest}"</button>
      </div>
    }
    <NextRound code={game.code} schedule={game.schedule}/>
    match game.stage {
      :copying(desk) => <Copying game={game} desk={desk}/>
      :guessing(board) => <Guessing game={game} board={board}/>
      :revealed(results) => <Reveal results={results}/>
      :called_off => <CalledOff round={game.round}/>
    }
    <GameFooter game={game}/>
  </main>
}

view CalledOff(round: Int) {
  <section class="card stack notice">
    <Icon name={icons.ban} class="emblem"/>
    <h2>"Called off"</h2>
    <p class="muted">"The host called off round {round}, so it gives no points."</p>
  </section>
}
