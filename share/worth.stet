// What the cheeses on the racks would earn if they were sold now. A worth gives a best age away, so
// the page works it out from `secrets`, the best ages that its reader may already see.
import ./cheese { BestAge, Secret, best_age_in, oldest_best, points, spec_points, top_points }
import ./game { Game, Move }
import ./rack { Piece }

// From this age on, a cheese earns nothing whatever its best age.
const spoiled_age = oldest_best + top_points

// Returns none for a crate, and for a cheese whose worth depends on a best age that isn't known.
pub fn of_piece(piece: Piece, secrets: [Secret]) -> Int? {
  claim result == spec_worth(piece, secrets)

  :cheese(racked) = piece.load else return none
  if piece.age >= spoiled_age { return 0 }
  points(piece.age, try best_age_in(secrets, racked))
}

// Returns none if the player has no cheese on a rack, or has one whose worth isn't known.
pub fn on_the_racks(game: Game, seat: Int, secrets: [Secret]) -> Int? {
  spec racked = game.cool + game.mild + game.warm
  claim (result is not none)
    == (racked.any(piece => spec_is_owned(piece, seat))
      and racked.all(
        piece => not spec_is_owned(piece, seat) or spec_worth(piece, secrets) is not none
      ))
  claim if result is some(total) {
    total == racked.sum(piece => if spec_is_owned(piece, seat) {
      spec_worth(piece, secrets) else 0
    } else {
      0
    })
  }

  var total: Int? = none
  for piece in game.cool + game.mild + game.warm {
    if piece.load is :cheese(it) and it.seat == seat {
      total = (total else 0) + try of_piece(piece, secrets)
    }
  }

  total
}

// A worth is just what the cheese's owner gains from a push that sells it. That holds for any best
// age that it could have, given what the reader knows.
pub fn a_sale_earns_the_worth(edit game: Game, move: Move, best_age: BestAge, secrets: [Secret]) {
  proved require game.foul(move) is none
  claim if (old game).at_the_edge(move.rack) is some(piece)
      and piece.load is :cheese(sold)
      and secrets.all(secret => secret.cheese != sold or secret.best_age == best_age)
      and of_piece(piece, secrets) is some(worth) {
    game.score(sold.seat) == (old game).score(sold.seat) + worth
  }

  game.push(move, best_age)
}

// ## What the claims mean

spec fn spec_worth(piece: Piece, secrets: [Secret]) -> Int? {
  :cheese(racked) = piece.load else return none
  match secrets.first_where(secret => secret.cheese == racked) {
    some(known) => spec_points(piece.age, known.best_age)
    none if every best_age: BestAge { spec_points(piece.age, best_age) == 0 } => 0
    none => none
  }
}

spec fn spec_is_owned(piece: Piece, seat: Int) -> Bool {
  piece.load is :cheese(owned) and owned.seat == seat
}
