// A game or a match that's over.
import icons { Icon }
import router
import widgets/tabs
import ../../share/game { Game }
import ../../share/tally { Tally }
import ../../src/rematch
import ./ledger { Ledger }
import ./replay { Replay }
import ./token { Token }
import ./words
import ./words { Company }

table Part | title: Str {
  ledger   | "Every sale"
  replay   | "Replay"
}

// `children` go under the verdict.
pub view GameFinale(game: Game, company: Company, is_in_match: Bool, children: view()) {
  <Finale
    tally={Tally { players: game.players, games: [game] }}
    contest={if is_in_match { "game {game.number}" } else { none }}
    company={company}
  >
    children()
  </Finale>
}

// The verdict and the standings of one game or of several. `contest` is what was won.
pub view Finale(tally: Tally, contest: Text?, company: Company, children: view()) {
  <section class="finale">
    <div class="verdict">
      <Icon name={icons.trophy}/>
      <h2>{verdict(tally, contest, company)}</h2>
      children()
    </div>
    <ol class="standings">
      for seat in tally.standings() {
        <li class.winner={tally.place(seat) == 1}>
          <span class="place">{words.place(tally.place(seat))}</span>
          <Token seat={company.seats[seat]} number={seat}/>
          <div>
            <span class="seat-name">{company.seats[seat].name}</span>
            if tally.games.size > 1 {
              <small>"{tally.wins(seat).with_noun("game", "games")} won"</small>
            }
          </div>
          <b>"{tally.total(seat)}"</b>
        </li>
      }
    </ol>
  </section>
}

pub view PlayAgain(id: Str, has_rematch: Bool) {
  <button
    class="primary"
    on.click={
      next = await Server.rematch.join(id)
      router.push("/caves/{next}")
    }
  >
    if has_rematch { "Join the rematch" } else { "Play again" }
  </button>
}

pub view SalesAndReplay(game: Game, company: Company) {
  var part = Part.ledger

  <tabs.Tabs
    id="parts"
    aria-label="The game"
    items={Part.all}
    selected={@part}
    on.select={@part = value}
  >
    view label(tab) { {tab.title} }
  </tabs.Tabs>
  <tabs.Panel id="parts">
    match @part {
      :ledger => <Ledger game={game} company={company}/>
      :replay => <Replay game={game} company={company}/>
    }
  </tabs.Panel>
}

fn verdict(tally: Tally, contest: Text?, company: Company) -> Text {
  winners = tally.standings().filter(seat => tally.place(seat) == 1)
  points = words.points(tally.total(winners[0]))
  (what, of_what) = (contest.map(it => " {it}") else "", contest.map(it => " in {it}") else "")
  match winners {
    [only] if only == company.my_seat => "You win{what} with {points}!"
    [only] => "{company.name(only)} wins{what} with {points}"
    else => "{winners.map(seat => company.seats[seat].name).join(" and ")} share the win{of_what} with {points}"
  }
}
