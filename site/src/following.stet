// Keeps a screen's overview up to date, and the drafts in step with it.
import ../../src/overview { Overview }
import ./drafts { DraftSweeper }
import ./schedule_watch { ScheduleWatch }

pub view Following(game: Overview) {
  task live {
    run while game.stage is not :revealed(_)

    await Server.follow_changes()
  }

  <DraftSweeper game={game}/>
  if game.stage is :revealed(_) { <ScheduleWatch code={game.code} shown={game.schedule}/> }
}
