// How the computer picks a move. It's given the game, and for a computer player, hints about its
// own cheeses.
import ../share/cheese
import ../share/cheese { BestAge, oldest_best, youngest_best }
import ../share/game { Game, Move }
import ../share/rack { Load, Rack }
import ./hint { Hint }

pub fn choose(game: Game, hints: [Hint]) -> Move {
  game.legal_moves().max_by(move => gain(game, hints, move)) else panic("the game is over")
}

// What a move is expected to add to the mover's lead, in tenths of a point. It brings everything on
// the rack one push nearer to market, and adds a piece at the near end.
fn gain(game: Game, hints: [Hint], move: Move) -> Int {
  var total = benefit(game, hints, move.load, steps_during(game, move.rack, game.room()))
  for slot, piece in game.shelf(move.rack) {
    pushes_left = game.room() - slot
    sooner = piece.age + steps_during(game, move.rack, pushes_left - 1)
    later = piece.age + steps_during(game, move.rack, pushes_left)
    total += benefit(game, hints, piece.load, sooner) - benefit(game, hints, piece.load, later)
  }

  total
}

// How far a piece will probably age while its rack gets this many pushes. A rack gets about a third
// of each round's.
fn steps_during(game: Game, rack: Rack, pushes: Int) -> Int {
  max(0, rack.speed * pushes * Rack.all.size / game.players)
}

// What selling a load at this age does for the mover. A rival's cheese counts against them.
fn benefit(game: Game, hints: [Hint], load: Load, age: Int) -> Int {
  :cheese(sold) = load else return 0
  if hints.first_where(hint => hint.cheese == sold) is some(hint) {
    return average_points(age, hint.ripening.youngest, hint.ripening.oldest)
  }

  unknown = average_points(age, youngest_best, oldest_best)
  if sold.seat == game.seat_to_move() { unknown } else { -unknown / (game.players - 1) }
}

// What a sale earns on average, in tenths of a point, if its best age could be any in this range.
fn average_points(age: Int, youngest: BestAge, oldest: BestAge) -> Int {
  var total = 0
  for best_age in youngest..=oldest { total += cheese.points(age, best_age) }
  10 * total / (oldest - youngest + 1)
}
