// Keeps a screen up to date that only changes with the game's schedule, but is costly to work out.
// `Server.follow_changes` would have the server score every tree again after each save in any game.
import tab
import ../../src/rounds { Schedule }

pub view ScheduleWatch(code: Str, shown: Schedule) {
  task watch {
    run while tab.visible

    loop {
      await sleep(1s)
      latest = await Server.rounds.schedule(code) catch failure {
        // The screen's own query then says why it was refused, as when the game is deleted.
        if failure.kind is :not_found { Server.refresh() }
        continue
      }

      if latest != shown { Server.refresh() }
    }
  }
}
