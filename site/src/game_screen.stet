// A game, as one of its people sees it.
import icons { Icon }
import router
import ../../src/overview { Desk, Overview }
import ./desk { PlayerDesk }
import ./drafts { DraftSweeper }
import ./game_footer { GameFooter }
import ./game_header { GameHeader }
import ./guessing_view { Guessing }
import ./setter_desk { SetterDesk }
import ./layout { Shell }
import ./next_round { NextRound }
import ./people_panel { InviteCard, PeopleCard }
import ./reveal_view { Reveal }
import ./schedule_watch { ScheduleWatch }

// The newest round, unless it began while a reveal was being read.
view GameScreen(code: Text) at "/games/{code}" in Shell {
  live newest = await Server.overview.of(code)
  var last_reveal: Overview? = none
  live game = if @last_reveal is some(earlier) and earlier.round < @newest.round {
    Overview { ..earlier, schedule: @newest.schedule }
  } else {
    @newest
  }

  task hold_reveal {
    run while @game.stage is :revealed(_)
    restart on @game.round

    @last_reveal = @game
  }

  <Following game={@newest}/>

  // Nothing on the screen is carried from one round to the next, not even an open question.
  <RoundView key={@game.round} game={@game} on.go_to_newest={@last_reveal = none}/>
}

view RoundScreen(code: Text, round: Int) at "/games/{code}/rounds/{round}" in Shell {
  live game = await Server.overview.of(code, round)

  <Following game={@game}/>
  <RoundView game={@game} on.go_to_newest={router.push("/games/{code}")}/>
}

// Keeps the screen's query up to date, and the drafts in step with it.
view Following(game: Overview) {
  task live {
    run while game.stage is not :revealed(_)

    await Server.follow_changes()
  }

  <DraftSweeper game={game}/>
  if game.stage is :revealed(_) { <ScheduleWatch code={game.code} shown={game.schedule}/> }
}

view RoundView(game: Overview, on.go_to_newest) {
  live newest = game.schedule.rounds.size

  <title>{game.schedule.title}</title>
  <main class="flow game">
    <GameHeader game={game}/>
    if game.round < @newest {
      <div class="card row">
        <span role="status">"The game has moved on to round {@newest}."</span>
        <button class="primary end" on.click={on.go_to_newest()}>"Go to round {@newest}"</button>
      </div>
    }
    <NextRound code={game.code} schedule={game.schedule}/>
    match game.stage {
      :copying(desk) => <Copying game={game} desk={desk}/>
      :guessing(board) => <Guessing game={game} board={board}/>
      :revealed(results) => <Reveal results={results}/>
      :called_off => <CalledOff round={game.round}/>
    }
    <GameFooter game={game}/>
  </main>
}

view Copying(game: Overview, desk: Desk) {
  <div class="with-sidebar">
    <div class="stack">
      if game.is_setter and desk is :handed_in(passage) {
        <SetterDesk
          code={game.code}
          round={game.round}
          passage={passage}
          people={game.people}
          left_behind={game.copies_left_behind else 0}
        />
      } else {
        <PlayerDesk
          code={game.code}
          round={game.round}
          desk={desk}
          look_seconds={game.look_seconds}
        />
      }
    </div>
    <aside class="stack">
      <InviteCard code={game.code}/>
      <PeopleCard people={game.people}/>
    </aside>
  </div>
}

view CalledOff(round: Int) {
  <section class="card stack notice">
    <Icon name={icons.ban} class="emblem"/>
    <h2>"Called off"</h2>
    <p class="muted">"The host called off round {round}, so it gives no points."</p>
  </section>
}
