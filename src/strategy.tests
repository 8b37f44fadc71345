import random
import ../share/cheese { Cheese, Secret }
import ../share/game { HandSize, PlayerCount, push_next }

// Plays a game in which the computer has the seats in `clever`, and the others move at random. It
// has hints for its own seats, and none when it stands in for a person.
fn played(
  players: PlayerCount,
  hand_size: HandSize,
  clever: [Int],
  seed: Int,
  has_hints: Bool = true,
) -> Game {
  var game = Game(players, hand_size), rng = random.new(seed)
  dealt = game.in_hand.map(cheese => Secret { cheese, best_age: rng.between(3, 12) })
  while not game.is_over() {
    seat = game.seat_to_move()
    move = if clever.has(seat) {
      known = dealt.filter(secret => has_hints and secret.cheese.seat == seat)
      choose(game, known.map(secret => Hint.of(secret)))
    } else {
      rng.choice(game.legal_moves()) else panic("there's always a move")
    }

    leaving = game.at_the_edge(move.rack)?.load
    game.push(move, dealt.first_where(secret => leaving == :cheese(secret.cheese))?.best_age)
  }

  game
}

test "the computer plays legal moves to the end of any game" (
  players: PlayerCount,
  hand_size: HandSize,
  seed: Int,
  has_hints: Bool,
) {
  game = played(players, hand_size, [0, 2, 3], seed, has_hints: has_hints)
  expect game.sales().size == players * hand_size
}

test "the computer beats random moves in most games, from either seat, even with no hints" {
  (seat, has_hints) = (each(0, 1), each(true, false))
  wins = List
    .filled_by(100, seed => played(2, 6, [seat], seed, has_hints: has_hints).place(1 - seat))
    .count(place => place == 2)
  expect wins >= 75
}

test "the computer sells its own cheese when that's at its best" {
  var game = Game(2, 3)
  for rack in [Rack.warm, :warm, :warm, :cool] { push_next(edit game, rack) }
  secrets = [
    Secret { cheese: Cheese { seat: 0, variety: :brie }, best_age: 6 },
    Secret { cheese: Cheese { seat: 0, variety: :gouda }, best_age: 6 },
    Secret { cheese: Cheese { seat: 0, variety: :stilton }, best_age: 10 },
  ]
  expect choose(game, secrets.map(secret => Hint.of(secret))).rack == :warm
}
