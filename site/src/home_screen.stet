// The first screen, with the games that someone is in.
import widgets/relative_time { RelativeTime }
import ../../src/games { ListedGame }
import ./layout { Shell }

view HomeScreen() at "/" in Shell {
  live my_games = await Server.games.mine()

  task live { await Server.follow_changes() }

  <main class="flow">
    <h1>"Who copied whom?"</h1>
    <a class="button primary" href="/host">"Host a game"</a>
    <h2>"Your games"</h2>
    if @my_games.is_empty() { <p class="empty">"You aren't in a game yet."</p> }
    <ul class="games">
      for game in @my_games { <GameCard game={game}/> }
    </ul>
  </main>
}

view GameCard(game: ListedGame) {
  <li>
    <a class="card game-card" href="/games/{game.code}">
      <h3>{game.title}</h3>
      <small class="muted">
        "Hosted by {game.host} · "
        <RelativeTime at={game.started} is_past={true}/>
      </small>
    </a>
  </li>
}
