// The ways for a scene to get to the end of a game. Where players push, they're listed by seat.
import server/scenarios { TestClient, wait }
import ../share/cheese { Cheese, Variety }
import ../share/game { Game, Move }
import ../share/rack { Load, Rack }
import ./dealing { table_of }
import ./stand_in
import ./turns { best_ages_of, push_onto }

// Ends whichever game is being played. Everyone pushes onto `rack` for as long as that's allowed.
pub fn finish_by_pushing(players: [TestClient], id: Str, rack: Rack = :warm) {
  number = table_of(players[0], id).game.number
  loop {
    game = table_of(players[0], id).game
    if game.is_over() or game.number != number { return }
    allowed = game.legal_moves().map(move => move.rack)
    push_onto(players[game.seat_to_move()], id, if allowed.has(rack) { rack } else { allowed[0] })
  }
}

// What that earns on the warm rack, in a quick game for two. It takes eleven turns. Each of the
// first player's cheeses is sold by the second at age 3, and each of the second's at age 6.
pub fn scores_on_warm(first: TestClient, second: TestClient, id: Str) -> (Int, Int) {
  (
    best_ages_of(first, id).sum(best => 13 - best),
    best_ages_of(second, id).sum(best => 10 - (best - 6).abs()),
  )
}

// Everyone goes away, and the computer plays for them. Returns the game two minutes later.
pub fn finish_by_computer(people: [TestClient], id: Str) -> Game {
  for person in people { person.send(Server.stand_in.set_away(id, true)) }
  wait(2m)
  table_of(people[0], id).game
}

// Ends a cave's first game, if it's a quick one for two that has just begun. This is for setting up
// a request search, which takes every request as an example, and replays none of the waits.
pub fn finish_without_looking(players: [TestClient], id: Str) {
  for turn in 0..11 {
    cheese = Cheese { seat: turn % 2, variety: Variety.all[turn / 2] }
    load: Load = if turn < 8 { :cheese(cheese) } else { :crate }
    players[turn % 2].send(Server.turns.push(id, turn, Move { load, rack: :warm }))
  }
}
