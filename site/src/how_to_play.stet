// The rules, for players and for visitors.
import ../../share/cheese { Cheese, Secret, Variety, oldest_best, youngest_best }
import ../../share/game { Game, Move, max_players, min_players }
import ../../share/player { Seat }
import ../../share/rack { Rack }
import ./layout { Shell }
import ./needed { Title }
import ./racks { Racks }
import ./words { Company }

view RulesScreen() at "/rules" in Shell {
  <Title name="How to play"/>
  <h1>"How to play"</h1>
  <Rules/>
  <div class="example stack">
    <h2>"An example"</h2>
    <p>
      "Bo's Brie is at the end of the full Warm rack, aged 9. If you push there, it's sold now, and only Bo knows whether that's too soon. Your own Brie is best at 8, so it wants one more round on the Mild rack."
    </p>
    <ExampleRacks/>
  </div>
}

pub view Rules() {
  <ol class="rules">
    <Rule title="Keep your secrets">
      "{min_players} to {max_players} players each get a hand of cheeses. Every cheese has a best age, from {youngest_best} to {oldest_best}, which only its owner knows until it's sold."
    </Rule>
    <Rule title="Push one in">
      "The order of play is drawn when the game starts. On your turn, slide a cheese onto the near end of a rack. If the rack is full, its farthest cheese drops off to market, whoever owns it."
    </Rule>
    <Rule title="Let them ripen">
      "When everyone has pushed, the round ends. Cheeses age by 1 on the Cool rack, 2 on the Mild and 3 on the Warm."
    </Rule>
    <Rule title="Sell at the right time">
      "A sale earns its owner 10 points, less 1 for each step that it's early or late, and never below 0. A cheese that's best at 8 and sold at 5 earns 7."
    </Rule>
    <Rule title="Know your worth">
      "A cheese's worth is what it would earn if it were sold now, and the scores add up yours on the racks, apart from your points. A rival's is hidden while it could give a best age away, but a replay shows everyone's."
    </Rule>
    <Rule title="Clear the racks">
      "Nothing leaves a rack except by a push. So once the hands are empty, you take turns pushing crates until every cheese is sold. The most points wins."
    </Rule>
    <Rule title="Play at your own pace">
      "The host picks how long a turn may take. If yours runs out, the computer plays it for you. It isn't told your best ages, so its move can't give them away."
    </Rule>
    <Rule title="Make it a match">
      "A match has one game for each player, with new best ages each time. Whoever went first goes last in the next game, and the others move up, so everyone goes first once."
    </Rule>
    <Rule title="Take a break">
      "Between a match's games, press Ready. The next starts once everyone is ready or away, or else after one turn's time."
    </Rule>
    <Rule title="Add it all up">
      "The highest total wins a match. If totals are equal, the player who won more games is ahead, and a shared first place counts as a win. Players who are still equal share a place."
    </Rule>
  </ol>
}

view Rule(title: Str, children: view()) {
  <li class="card">
    <h3>{title}</h3>
    <p class="muted">children()</p>
  </li>
}

pub view ExampleRacks() {
  live company = Company { seats: [seat_for("Ann"), seat_for("Bo")], my_seat: 0 }
  live secrets = [
    Secret { cheese: Cheese { seat: 0, variety: :brie }, best_age: 8 },
    Secret { cheese: Cheese { seat: 0, variety: :gouda }, best_age: 10 },
    Secret { cheese: Cheese { seat: 0, variety: :stilton }, best_age: 4 },
  ]

  <Racks game={example_game()} secrets={@secrets} company={@company}/>
}

fn seat_for(name: Str) -> Seat {
  Seat { player: :person(name), name, is_host: false, is_away: false }
}

// Three rounds of a game for two, in which nothing has been sold yet.
fn example_game() -> Game {
  var game = Game(2, 4)
  for turn, rack in [Rack.mild, :warm, :warm, :warm, :cool, :mild] {
    cheese = Cheese { seat: turn % 2, variety: Variety.all[turn / 2] }
    game.push(Move { load: :cheese(cheese), rack }, none)
  }

  game
}
