// The wait between two games of a match.
import ../../share/game
import ../../src/breaks
import ../../src/caves { Table }
import ./countdown { Countdown }
import ./game_table { AwaySwitch }
import ./players { PlayerTag }
import ./words { Company }

pub view BreakPanel(id: Str, table: Table, company: Company) {
  live last = table.game.number
  live is_awaited = table.awaited.has(company.my_seat)
  live is_away = company.seats[company.my_seat].is_away

  <section class="card stack break" class.my-turn={@is_awaited}>
    <div class="row">
      <h2>"Next: game {@last + 1}"</h2>
      if table.deadline is some(deadline) {
        <span class="end"><Countdown deadline={deadline}/></span>
      }
    </div>
    <Players
      label="Next order"
      seats={game.turn_order(table.game.players, @last + 1)}
      company={company}
    />
    <Players label="Not ready yet" seats={table.awaited} company={company}/>
    if @is_awaited {
      <button class="primary" on.click={await Server.breaks.ready(id, @last)}>"Ready"</button>
    } else {
      <p class="status success" role="status">
        if @is_away { "You're away, so the match won't wait for you." } else { "You're ready." }
      </p>
    }
    <AwaySwitch id={id} is_away={@is_away}/>
  </section>
}

view Players(label: Str, seats: [Int], company: Company) {
  <div>
    <small class="muted">{label}</small>
    <ol aria-label={label}>
      for seat in seats {
        <li><PlayerTag seat={seat} company={company} class="seat-name"/></li>
      }
    </ol>
  </div>
}
