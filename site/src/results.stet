// A game that's over.
import icons { Icon }
import router
import widgets/tabs
import ../../share/game { Game }
import ../../src/rematch
import ./ledger { Ledger }
import ./replay { Replay }
import ./token { Token }
import ./words
import ./words { Company }

table Part | title: Str {
  ledger   | "Every sale"
  replay   | "Replay"
}

pub view Results(id: Str, game: Game, company: Company, has_rematch: Bool) {
  var part = Part.ledger

  <section class="finale">
    <div class="verdict">
      <Icon name={icons.trophy}/>
      <h2>{verdict(game, company)}</h2>
      <button
        class="primary"
        on.click={
          next = await Server.rematch.join(id)
          router.push("/caves/{next}")
        }
      >
        if has_rematch { "Join the rematch" } else { "Play again" }
      </button>
    </div>
    <ol class="standings">
      for seat in game.standings() {
        <li class.winner={game.place(seat) == 1}>
          <span class="place">{words.place(game.place(seat))}</span>
          <Token seat={company.seats[seat]} number={seat}/>
          <span class="seat-name">{company.seats[seat].name}</span>
          <b>"{game.score(seat)}"</b>
        </li>
      }
    </ol>
  </section>
  <tabs.Tabs
    id="parts"
    aria-label="The game"
    items={Part.all}
    selected={@part}
    on.select={@part = value}
  >
    view label(tab) { {tab.title} }
  </tabs.Tabs>
  <tabs.Panel id="parts">
    match @part {
      :ledger => <Ledger game={game} company={company}/>
      :replay => <Replay game={game} company={company}/>
    }
  </tabs.Panel>
}

fn verdict(game: Game, company: Company) -> Text {
  winners = game.standings().filter(seat => game.place(seat) == 1)
  points = words.points(game.score(winners[0]))
  match winners {
    [only] if only == company.my_seat => "You win with {points}!"
    [only] => "{company.name(only)} wins with {points}"
    else =>
      "{winners.map(seat => company.seats[seat].name).join(" and ")} share the win with {points}"
  }
}
