// How the computer picks a move. It's given the game and one player's own secrets, so it knows just
// what a person in that seat would.
import ../share/cheese
import ../share/cheese { Secret, oldest_best, youngest_best }
import ../share/game { Game, Move }
import ../share/rack { Load, Rack }

pub fn choose(game: Game, secrets: [Secret]) -> Move {
  game.legal_moves().max_by(move => gain(game, secrets, move)) else panic("the game is over")
}

// What a move is expected to add to the mover's lead, in tenths of a point. It brings everything on
// the rack one push nearer to market, and adds a piece at the near end.
fn gain(game: Game, secrets: [Secret], move: Move) -> Int {
  var total = worth(game, secrets, move.load, steps_during(game, move.rack, game.room()))
  for slot, piece in game.shelf(move.rack) {
    pushes_left = game.room() - slot
    sooner = piece.age + steps_during(game, move.rack, pushes_left - 1)
    later = piece.age + steps_during(game, move.rack, pushes_left)
    total += worth(game, secrets, piece.load, sooner) - worth(game, secrets, piece.load, later)
  }

  total
}

// How far a piece will probably age while its rack gets this many pushes. A rack gets about a third
// of each round's.
fn steps_during(game: Game, rack: Rack, pushes: Int) -> Int {
  max(0, rack.speed * pushes * Rack.all.size / game.players)
}

// What selling a load at this age does for the mover, in tenths of a point. A rival's cheese counts
// against them, by its average over every best age that it could have.
fn worth(game: Game, secrets: [Secret], load: Load, age: Int) -> Int {
  :cheese(sold) = load else return 0
  if secrets.first_where(secret => secret.cheese == sold) is some(own) {
    return 10 * cheese.points(age, own.best_age)
  }

  var total = 0
  for best_age in youngest_best..=oldest_best { total += cheese.points(age, best_age) }
  -10 * total / (oldest_best - youngest_best + 1) / (game.players - 1)
}
