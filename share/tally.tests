import ./cheese { Cheese, Sale }
import ./game { Move, Turn, push_next }

// A finished game in which each seat has these points, from sales that earned five each.
pub fn scoring(scores: [Int]) -> Game {
  var game = Game { players: scores.size, hand_size: 8, in_hand: [] }
  for seat, score in scores {
    sale = Sale { cheese: Cheese { seat, variety: :brie }, age: 3, best_age: 8 }
    turn = Turn { seat: 0, move: Move { load: :crate, rack: :cool }, sale, is_automatic: false }
    game.turns += List.filled(score / 5, turn)
  }

  game
}

fn rows(tally: Tally) -> List<(Int, Int, Int)> {
  tally.seats().map(seat => (tally.place(seat), tally.total(seat), tally.wins(seat)))
}

test "of two players with the same total, the one who won more games is ahead" {
  games = [scoring([20, 25, 30]), scoring([20, 25, 30]), scoring([20, 30, 20])]
  tally = Tally { players: 3, games }
  expect rows(tally) == [(3, 60, 0), (2, 80, 1), (1, 80, 2)]
  expect tally.standings() == [2, 1, 0]
}

test "a higher total beats more wins" {
  games = [scoring([25, 20, 0]), scoring([25, 20, 0]), scoring([0, 15, 0])]
  expect rows(Tally { players: 3, games }) == [(2, 50, 2), (1, 55, 1), (3, 0, 0)]
}

test "a shared first place is a win for both, and players who are still equal share a place" {
  games = [scoring([20, 20, 5]), scoring([30, 10, 5]), scoring([10, 30, 5])]
  expect rows(Tally { players: 3, games }) == [(1, 60, 2), (1, 60, 2), (3, 15, 0)]
}

test "a game that's being played adds its sales so far, and nobody has won it" {
  var game = Game(2, 4, number: 2)
  for _ in 0..4 { push_next(edit game, :warm, best_age: 3) }
  expect rows(Tally { players: 2, games: [scoring([25, 20]), game] }) == [(2, 25, 1), (1, 30, 0)]
}
