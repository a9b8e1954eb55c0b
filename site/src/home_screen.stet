// The first screen, with the games that someone is in.
import icons { Icon }
import router
import widgets/relative_time { RelativeTime }
import ../../src/games { ListedGame }
import ../../src/invitations
import ./layout { Shell }
import ./phase_badge { PhaseBadge }

view HomeScreen() at "/" in Shell {
  live my_games = await Server.games.mine()

  task live { await Server.follow_changes() }

  <main class="flow">
    <header>
      <hgroup>
        <h1>"Who copied whom?"</h1>
        <p>"Pass a passage along from memory, then trace its family tree by the mistakes."</p>
      </hgroup>
      <a class="button" href="/practice">"Try a practice puzzle"</a>
    </header>
    <div class="columns">
      <JoinCard/>
      <HostCard/>
    </div>
    <h2>"Your games"</h2>
    if @my_games.is_empty() { <p class="empty">"You aren't in a game yet."</p> }
    <ul class="games">
      for game in @my_games { <GameCard game={game}/> }
    </ul>
  </main>
}

view JoinCard() {
  <section class="card way-in">
    <h2><Icon name={icons.feather}/>"Be a copyist"</h2>
    <p class="muted">"Enter the code that your host gave you."</p>
    <form
      class="row"
      on.submit={
        code = await Server.invitations.accept(form)
        form.reset()
        router.push("/games/{code}")
      }
    >
      <div>
        <input
          name="typed_code"
          aria-label="Game code"
          placeholder="ABCD-2345"
          autocomplete="off"
          autocapitalize="characters"
          required
        />
      </div>
      <button>"Join"</button>
    </form>
  </section>
}

view HostCard() {
  <section class="card way-in">
    <h2><Icon name={icons.scroll_text}/>"Set a passage"</h2>
    <p class="muted">"It takes two copyists, and is best with five to ten."</p>
    <div><a class="button primary" href="/host">"Host a game"</a></div>
  </section>
}

view GameCard(game: ListedGame) {
  <li>
    <a class="card game-card" href="/games/{game.code}">
      <h3>{game.title}</h3>
      <small class="muted">
        "Round {game.round} · Hosted by {game.host} · "
        <RelativeTime at={game.started} is_past={true}/>
      </small>
      <PhaseBadge phase={game.phase}/>
    </a>
  </li>
}
