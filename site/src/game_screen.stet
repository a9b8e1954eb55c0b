// A game, as one of its people sees it.
import ../../src/overview
import ./desk { PlayerDesk }
import ./host_desk { HostDesk }
import ./layout { Shell }
import ./people_panel { InviteCard, PeopleCard }

view GameScreen(code: Text) at "/games/{code}" in Shell {
  live game = await Server.overview.of(code)

  task live { await Server.follow_changes() }

  <title>{@game.title}</title>
  <main class="flow game">
    <header><h1>{@game.title}</h1></header>
    <div class="with-sidebar">
      <div class="stack">
        if @game.is_host and @game.desk is :handed_in(passage) {
          <HostDesk passage={passage} people={@game.people}/>
        } else {
          <PlayerDesk code={code} desk={@game.desk} look_seconds={@game.look_seconds}/>
        }
      </div>
      <aside class="stack">
        <InviteCard code={code}/>
        <PeopleCard people={@game.people}/>
      </aside>
    </div>
  </main>
}
