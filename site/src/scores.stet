// The players and their points, in turn order.
import ../../share/cheese { Secret }
import ../../share/game { Game }
import ../../share/worth
import ./players { PlayerLine }
import ./words { Company }

// `secrets` has the best ages that the reader may know.
pub view Scores(game: Game, secrets: [Secret], company: Company) {
  <section class="card scores">
    <h2>"Scores"</h2>
    <ol>
      for seat in game.order() {
        is_moving = not game.is_over() and game.seat_to_move() == seat
        sold = game.sales().count(sale => sale.cheese.seat == seat)
        <li class="seat-{seat}" aria-current={if is_moving { "step" }}>
          <PlayerLine seat={seat} company={company}>
            <small>"{game.hand(seat).size} in hand · {sold} sold"</small>
            if worth.on_the_racks(game, seat, secrets) is some(total) {
              <span class="racked">"{total} on the racks"</span>
            }
          </PlayerLine>
          if company.seats[seat].is_away { <span class="badge">"Away"</span> }
          <b class="score">"{game.score(seat)}"</b>
        </li>
      }
    </ol>
  </section>
}
