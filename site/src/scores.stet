// The players and their points, in turn order.
import ../../share/cheese { Secret }
import ../../share/game { Game }
import ../../share/worth
import ./token { Token }
import ./words { Company }

// `secrets` has the best ages that the reader may know.
pub view Scores(game: Game, secrets: [Secret], company: Company) {
  <section class="card scores">
    <h2>"Scores"</h2>
    <ol>
      for number in game.order() {
        seat = company.seats[number]
        is_moving = not game.is_over() and game.seat_to_move() == number
        sold = game.sales().count(sale => sale.cheese.seat == number)
        <li class="seat-{number}" aria-current={if is_moving { "step" }}>
          <Token seat={seat} number={number}/>
          <div>
            <span class="seat-name">
              {seat.name}
              if number == company.my_seat { " (you)" }
            </span>
            <small>"{game.hand(number).size} in hand · {sold} sold"</small>
            if worth.on_the_racks(game, number, secrets) is some(total) {
              <span class="racked">"{total} on the racks"</span>
            }
          </div>
          if seat.is_away { <span class="badge">"Away"</span> }
          <b class="score">"{game.score(number)}"</b>
        </li>
      }
    </ol>
  </section>
}
