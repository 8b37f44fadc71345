// The order of play, and then what has happened so far, newest first.
import ../../share/game { Game, Turn }
import ./words { Company }

pub view Journal(game: Game, company: Company) {
  <section class="card journal">
    <h2>"Cave journal"</h2>
    <p class="order">
      "Order of play: "
      for place, seat in game.order() key seat {
        if place > 0 { ", " }

        // Without <bdi>, two names that read from right to left would swap.
        <bdi>{company.seats[seat].name}</bdi>
      }
    </p>
    if game.turns.is_empty() {
      <p class="muted">"Each push and sale will be written here."</p>
    }
    <div class="entries" role="log" aria-label="Turns" tabindex="0">
      for newer, turn in game.turns.reversed() key game.turns.size - newer {
        <div class="entry">
          <p class="pushed seat-{turn.seat}">{describe_push(turn, company)}</p>
          if turn.sale is some(sale) {
            <p class="sale seat-{sale.cheese.seat}">
              <span>
                "Sold {company.cheese(sale.cheese)} "
                <small>"at age {sale.age}, best at {sale.best_age}"</small>
              </span>
              <b>"+{sale.points()}"</b>
            </p>
          }
        </div>
      }
    </div>
  </section>
}

fn describe_push(turn: Turn, company: Company) -> Text {
  load: Str = match turn.move.load {
    :cheese(cheese) => cheese.variety.title
    :crate => "a crate"
  }

  was_helped = turn.is_automatic and company.seats[turn.seat].player is :person(_)
  note: Str = if was_helped { " (by the computer)" } else { "" }
  "{company.name(turn.seat)} pushed {load} onto {turn.move.rack.title}{note}"
}
