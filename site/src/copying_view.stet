// The setter's or a player's desk on one side, and the game's people on the other.
import ../../src/overview { Desk, Overview }
import ./desk { PlayerDesk }
import ./people_panel { InviteCard, PeopleCard }
import ./setter_desk { SetterDesk }

pub view Copying(game: Overview, desk: Desk) {
  <div class="with-sidebar">
    <div class="stack">
      if game.is_setter and desk is :handed_in(passage) {
        <SetterDesk
          code={game.code}
          round={game.round}
          passage={passage}
          people={game.people}
          left_behind={game.copies_left_behind else 0}
        />
      } else {
        <PlayerDesk
          code={game.code}
          round={game.round}
          desk={desk}
          look_seconds={game.look_seconds}
        />
      }
    </div>
    <aside class="stack">
      <InviteCard code={game.code}/>
      <PeopleCard people={game.people}/>
    </aside>
  </div>
}
