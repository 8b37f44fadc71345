// A game or a match that's over.
import icons { Icon }
import router
import widgets/tabs
import ../../share/game { Game }
import ../../share/tally { Tally }
import ../../src/rematch
import ./ledger { Ledger }
import ./players { PlayerLine }
import ./replay { Replay }
import ./words
import ./words { Company }

table Part | title: Str {
  ledger   | "Every sale"
  replay   | "Replay"
}

// `children` go under the verdict.
pub view GameFinale(game: Game, company: Company, is_in_match: Bool, children: view()) {
  <Finale
    tally={Tally { players: game.players, games: [game] }}
    contest={if is_in_match { "game {game.number}" } else { none }}
    company={company}
  >
    children()
  </Finale>
}

// The verdict and the standings of one game or of several. `contest` is what was won.
pub view Finale(tally: Tally, contest: Text?, company: Company, children: view()) {
  live said = verdict(tally, contest, company)

  <section class="finale">
    <div class="verdict">
      <Icon name={icons.trophy}/>
      <h2>
        {@said.before}
        if contest is some(it) { " " <span class="contest">{it}</span> }
        {@said.after}
      </h2>
      children()
    </div>
    <ol class="standings">
      for seat in tally.standings() {
        <li class.winner={tally.place(seat) == 1}>
          <span class="place">{words.place(tally.place(seat))}</span>
          <PlayerLine seat={seat} company={company}>
            if tally.games.size > 1 {
              <small>"{tally.wins(seat).with_noun("game", "games")} won"</small>
            }
          </PlayerLine>
          <b>"{tally.total(seat)}"</b>
        </li>
      }
    </ol>
  </section>
}

pub view PlayAgain(id: Str, has_rematch: Bool) {
  <button
    class="primary"
    on.click={
      next = await Server.rematch.join(id)
      router.push("/caves/{next}")
    }
  >
    if has_rematch { "Join the rematch" } else { "Play again" }
  </button>
}

pub view SalesAndReplay(game: Game, company: Company) {
  var part = Part.ledger

  <tabs.Tabs
    id="parts"
    aria-label="The game"
    items={Part.all}
    selected={@part}
    on.select={@part = value}
  >
    view label(tab) { {tab.title} }
  </tabs.Tabs>
  <tabs.Panel id="parts">
    match @part {
      :ledger => <Ledger game={game} company={company}/>
      :replay => <Replay game={game} company={company}/>
    }
  </tabs.Panel>
}

// The words on each side of the contest's name, which is kept on one line.
data Verdict { before: Text, after: Text }

fn verdict(tally: Tally, contest: Text?, company: Company) -> Verdict {
  winners = tally.standings().filter(seat => tally.place(seat) == 1)
  after = " with {words.points(tally.total(winners[0]))}"
  share: Str = if contest is none { "share the win" } else { "share the win in" }
  match winners {
    [only] if only == company.my_seat => Verdict { before: "You win", after: "{after}!" }
    [only] => Verdict { before: "{company.name(only)} wins", after }
    else => Verdict {
      before: "{winners.map(seat => company.seats[seat].name).join(" and ")} {share}",
      after,
    }
  }
}
