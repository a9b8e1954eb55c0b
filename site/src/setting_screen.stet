// The form with which the chosen person starts a round. It stays if the host chooses someone else,
// or the round starts without it, so that their passage isn't lost.
import router
import ../../src/rounds
import ./layout { NarrowShell }
import ./passage_fields { PassageFields }

view SettingScreen(code: Text, round: Int) at "/games/{code}/rounds/{round}/set" in NarrowShell {
  live schedule = await Server.rounds.schedule(code)
  live newest = @schedule.rounds.size
  live has_started = 1 <= round <= @newest

  // The form is still on the screen while the round that it has started is loading.
  var started_here = false

  task live { await Server.follow_changes() }

  <title>"Set round {round}"</title>
  <hgroup>
    <h1>"Set round {round}"</h1>
    <p>
      "Choose a passage that nobody in "
      <a href="/games/{code}">{@schedule.title}</a>
      " knows by heart."
    </p>
  </hgroup>
  if @has_started and not @started_here {
    <div class="card row">
      <span role="status">"Round {round} has started"</span>
      <a class="button primary end" href="/games/{code}">"Go to round {@newest}"</a>
    </div>
  } else if @newest < round and @schedule.next_setter?.is_you != true {
    <p class="alert warning" role="status">"You aren't the host's choice for this round now."</p>
  }
  <form
    class="card"
    key={round}
    on.submit={
      await Server.rounds.start(code, round, form)
      @started_here = true
      router.replace("/games/{code}")
    }
  >
    <PassageFields/>
    if not @has_started {
      <footer><button class="primary">"Start round {round}"</button></footer>
    }
  </form>
}
