// The cave's three racks, with the market at their far ends.
import icons { Icon }
import ../../share/cheese
import ../../share/cheese { Secret, best_age_in }
import ../../share/game { Game }
import ../../share/rack { Piece, Rack }
import ../../share/worth
import ./wheel { Crate, Wheel }
import ./words
import ./words { Company }

// `secrets` has the best ages that the reader may know. `button` draws what's at a rack's near end.
pub view Racks(
  game: Game,
  secrets: [Secret],
  company: Company,
  button: view(Rack) = view(_rack) { <Icon name={icons.arrow_right} class="way-in"/> },
) {
  <div class="racks" class.long={game.room() >= 5} style.--room="{game.room()}">
    for rack in Rack.all {
      <section class="rack rack-{rack.name}" aria-label="{rack.title} rack">
        <div class="heading">
          <h2><RackIcon rack={rack}/>{rack.title}</h2>
          <span class="speed">"+{rack.speed} a round"</span>
          <p class="forecast">{forecast(game, rack, secrets, company)}</p>
        </div>
        <div class="near-end">button(rack)</div>
        <ol class="shelf">
          for slot, piece in game.shelf(rack) {
            <li class="piece" style.--slot="{slot}">
              <PieceFace piece={piece} secrets={secrets} company={company}/>
            </li>
          }
        </ol>
        <Market game={game} rack={rack} company={company}/>
      </section>
    }
  </div>
}

view RackIcon(rack: Rack) {
  match rack {
    :cool => <Icon name={icons.snowflake}/>
    :mild => <Icon name={icons.droplets}/>
    :warm => <Icon name={icons.flame}/>
  }
}

view PieceFace(piece: Piece, secrets: [Secret], company: Company) {
  match piece.load {
    :crate => {
      <Crate/>
      <span class="label">"Crate"</span>
    }
    :cheese(cheese) => {
      best_age = best_age_in(secrets, cheese)
      <span class="sr-only">"{company.cheese(cheese)}, age {piece.age}"</span>
      if best_age is some(best) {
        <span class="tag" class.perfect={piece.age == best} class.past={piece.age > best}>
          "best {best}"
        </span>
      }
      <span aria-hidden="true" data-tip="This is {company.cheese(cheese)}">
        <Wheel cheese={cheese} age={piece.age} company={company}/>
      </span>
      <span class="label" aria-hidden="true">{cheese.variety.title}</span>
      if worth.of_piece(piece, secrets) is some(points) {
        <span class="worth">"worth " <b>"{points}"</b></span>
      }
    }
  }
}

// The last cheese that this rack sold.
view Market(game: Game, rack: Rack, company: Company) {
  live sale = game.turns.last_where(turn => turn.move.rack == rack and turn.sale is not none)?.sale

  <div class="market">
    if @sale is some(sale) {
      <div
        class="sold"
        key={sale.cheese}
        role="img"
        aria-label="Last sold: {company.cheese(sale.cheese)}, for {words.points(sale.points())}"
      >
        <Wheel cheese={sale.cheese} age={sale.age} company={company}/>
        <span class="earned">"+{sale.points()}"</span>
      </div>
    }
    <span class="basket" aria-hidden="true">"Market"</span>
  </div>
}

fn forecast(game: Game, rack: Rack, secrets: [Secret], company: Company) -> Text {
  piece = game.at_the_edge(rack) else return "Room for {game.room() - game.shelf(rack).size} more"
  :cheese(leaving) = piece.load else return "Next push drops a crate"
  match best_age_in(secrets, leaving) {
    some(best) =>
      "Next push sells {company.cheese(leaving)} for {words.points(cheese.points(piece.age, best))}"
    none => "Next push sells {company.cheese(leaving)} at age {piece.age}"
  }
}
