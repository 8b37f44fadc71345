// Steps through a finished game. Every cheese has been sold, so every best age can be shown.
import icons { Icon }
import ../../share/cheese { Secret }
import ../../share/game { Game }
import ./journal { Journal }
import ./racks { Racks }
import ./scores { Scores }
import ./words { Company }

pub view Replay(game: Game, company: Company) {
  var turn = 1
  live then = game.as_it_was(@turn)
  live secrets = game.sales().map(sale => Secret { cheese: sale.cheese, best_age: sale.best_age })

  <div class="game">
    <div class="stack">
      <div class="replay-controls">
        <button class="icon" aria-label="Previous turn" disabled={@turn == 0} on.click={@turn -= 1}>
          <Icon name={icons.chevron_left}/>
        </button>
        <button
          class="icon"
          aria-label="Next turn"
          disabled={@turn == game.turns.size}
          on.click={@turn += 1}
        >
          <Icon name={icons.chevron_right}/>
        </button>
        <input type="range" aria-label="Turn" min="0" max={game.turns.size} value={edit @turn}/>
        <span class="number">"Turn {@turn} of {game.turns.size}"</span>
      </div>
      <Racks game={@then} secrets={@secrets} company={company}/>
    </div>
    <aside class="stack">
      <Scores game={@then} secrets={@secrets} company={company}/>
      <Journal game={@then} company={company}/>
    </aside>
  </div>
}
