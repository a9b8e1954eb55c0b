// The form with which a host starts a game.
import router
import ../../src/games
import ./layout { Field, NarrowShell }
import ./passage_fields { PassageFields }

view HostScreen() at "/host" in NarrowShell {
  <title>"Host a game"</title>
  <hgroup>
    <h1>"Host a game"</h1>
    <p>"Choose a passage that nobody knows by heart. You'll get a code to invite the copyists."</p>
  </hgroup>
  <form
    class="card"
    on.submit={
      code = await Server.games.host(form)
      router.replace("/games/{code}")
    }
  >
    <Field label="Name of the game" name="title" placeholder="Friday's scriptorium" required/>
    <PassageFields/>
    <footer><button class="primary">"Start the game"</button></footer>
  </form>
}
