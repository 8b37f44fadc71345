// The players and their points, in turn order.
import ../../share/game { Game }
import ./token { Token }
import ./words { Company }

pub view Scores(game: Game, company: Company) {
  <section class="card scores">
    <h2>"Scores"</h2>
    <ol>
      for number in game.order() {
        seat = company.seats[number]
        is_moving = not game.is_over() and game.seat_to_move() == number
        sold = game.sales().count(sale => sale.cheese.seat == number)
        <li class="seat-{number}" aria-current={if is_moving { "step" }}>
          <Token seat={seat} number={number}/>
          <div>
            <span class="seat-name">
              {seat.name}
              if number == company.my_seat { " (you)" }
            </span>
            <small>"{game.hand(number).size} in hand · {sold} sold"</small>
          </div>
          if seat.is_away { <span class="badge">"Away"</span> }
          <b class="score">"{game.score(number)}"</b>
        </li>
      }
    </ol>
  </section>
}
