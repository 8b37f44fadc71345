// A game that's being played.
import icons { Icon }
import ../../share/cheese { Cheese }
import ../../share/game { Game, Move }
import ../../share/rack { Load }
import ../../src/caves { Table }
import ../../src/stand_in
import ../../src/turns
import ./countdown { Countdown }
import ./hand { Hand }
import ./journal { Journal }
import ./racks { Racks }
import ./scores { Scores }
import ./words { Company }

// `children` go under the scores.
pub view GameTable(id: Str, table: Table, company: Company, children: view()) {
  var picked: Cheese? = none
  live game = table.game
  live hand = table.secrets.filter(secret => @game.in_hand.has(secret.cheese))
  live chosen = @hand.first_where(secret => secret.cheese == @picked)?.cheese
  live load: Load? = if @hand.is_empty() { :crate } else { @chosen.map(it => Load.cheese(it)) }
  live mover = company.seats[@game.seat_to_move()]
  live is_my_turn = @game.seat_to_move() == company.my_seat

  <div class="game">
    <div class="stack">
      <div class="prompt" class.my-turn={@is_my_turn}>
        <p role="status">{prompt(@game, @load, company)}</p>
        <div class="row">
          <span>{progress(@game)}</span>
          if @mover.player is :person(_)
              and not @mover.is_away
              and table.deadline is some(deadline) {
            <Countdown deadline={deadline}/>
          }
        </div>
      </div>
      if @hand.is_empty() {
        <p class="muted">
          "Your hand is empty. Everyone now pushes crates, until the last cheese is sold."
        </p>
      } else {
        <p class="caption muted">
          <Icon name={icons.eye_off}/>"Your hand. Only you can see these best ages."
        </p>
        <Hand cheeses={@hand} chosen={@chosen} on.choose={@picked = value}/>
      }
      <Racks game={@game} secrets={table.secrets} company={company}>
        view button(rack) {
          move = @load.map(load => Move { load, rack })
          <button
            class="push"
            aria-label="Push onto the {rack.title} rack"
            disabled={not (@is_my_turn and move is some(it) and @game.foul(it) is none)}
            on.click={
              if move is some(it) {
                await Server.turns.push(id, @game.turns.size, it, game_seen: @game.number)
              }
            }
          >
            <Icon name={icons.arrow_right}/>"Push"
          </button>
        }
      </Racks>
    </div>
    <aside class="stack">
      <Scores game={@game} secrets={table.secrets} company={company}/>
      children()
      <Journal game={@game} company={company}/>
      <AwaySwitch id={id} is_away={company.seats[company.my_seat].is_away}/>
    </aside>
  </div>
}

pub view AwaySwitch(id: Str, is_away: Bool) {
  <label>
    <input
      type="checkbox"
      role="switch"
      checked={Server.stand_in.set_away.pending_for(id)?.is_away else is_away}
      on.change={Server.stand_in.set_away(id, checked)}
    />
    "Let the computer play for me"
  </label>
}

fn prompt(game: Game, load: Load?, company: Company) -> Text {
  if game.seat_to_move() != company.my_seat {
    return "Waiting for {company.name(game.seat_to_move())}"
  }

  if company.seats[company.my_seat].is_away { return "The computer is playing for you." }
  match load {
    none => "Your turn. Pick a cheese from your hand."
    some(:cheese(cheese)) => "Your turn. Push {company.cheese(cheese)} onto a rack."
    some(:crate) => "Your turn. Push a crate onto a rack that has cheese."
  }
}

fn progress(game: Game) -> Text {
  if game.round() > game.hand_size { return "Clearing the racks" }
  "Round {game.round()} of {game.hand_size}"
}
