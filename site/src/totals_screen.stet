// Everyone's totals, and the way to each round.
import fields
import extra/data_table
import ../../src/rounds { ListedRound }
import ../../src/totals { Totals }
import ./layout { Shell }
import ./next_round { NextRound }
import ./phase_badge { PhaseBadge }
import ./schedule_watch { ScheduleWatch }

view TotalsScreen(code: Text) at "/games/{code}/totals" in Shell {
  live shown = await Server.totals.of(code)
  live schedule = @shown.schedule

  <ScheduleWatch code={code} shown={@schedule}/>
  <title>"Totals for {@schedule.title}"</title>
  <main class="flow game">
    <header>
      <hgroup>
        <h1>{@schedule.title}</h1>
        <p>"A point for each right parent. Rounds won break a tie."</p>
      </hgroup>
      <a class="button" href="/games/{code}">"Go to round {@schedule.rounds.size}"</a>
    </header>
    <NextRound code={code} schedule={@schedule}/>
    <TotalsTable totals={@shown}/>
    <section class="card stack">
      <h2>"Rounds"</h2>
      <ol class="rounds">
        for i, round in @schedule.rounds key i {
          <RoundItem code={code} number={i + 1} round={round}/>
        }
      </ol>
    </section>
  </main>
}

// `key` is the row's position in the totals.
pub data Row { key: Size, name: Text, place: Int, total: Int, won: Int }

pub Row is fields.Fields

// A card for each person would have up to 30 lines. So on a phone the table scrolls sideways, with
// the names pinned and the sums before the rounds.
view TotalsTable(totals: Totals) {
  live columns = [
    data_table.column("name", "Player", sortable: false),
    data_table.column("place", "Place", sortable: false, width: 60),
    data_table.column("total", "Total", sortable: false, width: 60),
    data_table.column("won", "Won", sortable: false, width: 60),
  ]
    + totals.revealed.map(number => {
      data_table.column("{number}", "Round {number}", width: 88, numeric: true, has_data: false)
    })

  live rows = List.filled_by(totals.rows.size, key => {
    row = totals.rows[key]
    Row { key, name: row.name, place: row.place, total: row.total, won: row.won }
  })

  live table = data_table.table(@rows, row => "{row.key}", @columns, is_paged: false)

  <section class="card stack totals">
    <h2>"Totals"</h2>
    <p class="muted narrow-only">"Scroll sideways for each round's points."</p>
    <data_table.Table table={@table} label="Totals" cards={false} class="pin-first">
      view cell(row, field) {
        if field == "name" {
          <span class="player" class.you={totals.rows[row.key].is_you}>{row.name}</span>
        } else if totals.revealed.find_where(number => "{number}" == field) is some(column) {
          if totals.rows[row.key].points[column] is some(points) { "{points}" } else { "–" }
        } else {
          "{@table.cell_text(row, field)}"
        }
      }
    </data_table.Table>
  </section>
}

view RoundItem(code: Str, number: Int, round: ListedRound) {
  <li>
    <div>
      if round.phase is :revealed {
        <a href="/games/{code}/rounds/{number}">"Round {number}"</a>
      } else {
        <span>"Round {number}"</span>
      }
      <small class="muted">"Set by {round.setter}"</small>
    </div>
    <PhaseBadge phase={round.phase}/>
  </li>
}
