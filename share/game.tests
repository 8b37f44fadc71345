import random
import ./tally { Tally }

// The player whose turn it is pushes their first cheese, or else a crate.
pub fn push_next(edit game: Game, rack: Rack, best_age: BestAge? = none) {
  load = if game.hand(game.seat_to_move()).first() is some(cheese) {
    Load.cheese(cheese)
  } else {
    :crate
  }

  game.push(Move { load, rack }, best_age)
}

fn ages(shelf: [Piece]) -> List<Int> { shelf.map(piece => Int(piece.age)) }

test "the racks age by one, two and three steps, when the last player has pushed" {
  var game = Game(3, 4)
  push_next(edit game, :cool)
  push_next(edit game, :mild)
  expect ages(game.cool) == [0] and ages(game.mild) == [0] and game.round() == 1
  push_next(edit game, :warm)
  expect ages(game.cool) == [1] and ages(game.mild) == [2] and ages(game.warm) == [3]
  expect game.round() == 2 and game.seat_to_move() == 0
}

test "in each later game, the player who went first goes last, and the others move up" {
  expect turn_order(3, 1) == [0, 1, 2]
  expect turn_order(3, 2) == [1, 2, 0]
  expect turn_order(3, 3) == [2, 0, 1]
}

test "a later game's round ends after the last player in its own order" {
  var game = Game(3, 4, number: 2)
  for _ in 0..2 { push_next(edit game, :warm) }
  expect ages(game.warm) == [0, 0] and game.round() == 1
  push_next(edit game, :warm)
  expect ages(game.warm) == [3, 3, 3] and game.round() == 2
  expect game.turns.map(turn => turn.seat) == [1, 2, 0] and game.seat_to_move() == 1
}

test "a full rack sells its farthest cheese for its owner, before the round's ageing" {
  var game = Game(2, 4)
  for _ in 0..3 { push_next(edit game, :warm) }
  expect game.sales().is_empty()
  push_next(edit game, :warm, best_age: 7)
  expect game.sales() == [Sale { cheese: Cheese { seat: 0, variety: :brie }, age: 3, best_age: 7 }]
  expect game.score(0) == 6 and game.score(1) == 0
  expect ages(game.warm) == [3, 3, 6]
}

test "a player pushes only from their own hand, and crates only once that's empty" {
  var game = Game(2, 2)
  move = Move { load: :cheese(Cheese { seat: 0, variety: :brie }), rack: :cool }
  expect game.foul(move) is none
  expect game.foul(Move { ..move, load: :cheese(Cheese { seat: 1, variety: :brie }) })
    == :not_in_hand
  expect game.foul(Move { ..move, load: :cheese(Cheese { seat: 0, variety: :edam }) })
    == :not_in_hand
  push_next(edit game, :cool)
  push_next(edit game, :cool)
  expect game.foul(move) == :not_in_hand
  expect game.foul(Move { ..move, load: :crate }) == :hand_not_empty
}

test "crates clear the racks, and equal scores share a place" {
  var game = Game(2, 1)
  push_next(edit game, :mild)
  push_next(edit game, :mild)
  expect game.legal_moves() == [Move { load: :crate, rack: :mild }]
  expect game.foul(Move { load: :crate, rack: :cool }) == :nothing_to_clear
  push_next(edit game, :mild)
  push_next(edit game, :mild, best_age: 3)  // It's sold at 2.
  expect not game.is_over() and game.place(0) == 1 and game.place(1) == 2
  push_next(edit game, :mild, best_age: 3)  // It's sold at 4.
  expect game.is_over() and game.foul(Move { load: :crate, rack: :mild }) == :game_over
  expect game.score(0) == 9 and game.score(1) == 9 and game.place(0) == 1 and game.place(1) == 1
}

// Plays random moves to the end, and draws each best age as it's needed.
pub fn random_game(
  players: PlayerCount,
  hand_size: HandSize,
  seed: Int,
  number: GameNumber = 1,
) -> Game {
  var game = Game(players, hand_size, number: number), rng = random.new(seed)
  while not game.is_over() {
    move = rng.choice(game.legal_moves()) else panic("there's always a move")
    game.push(move, BestAge.of(rng.between(3, 12)))
  }

  game
}

test "every game ends, with each cheese sold once" (
  players: PlayerCount,
  hand_size: HandSize,
  seed: Int,
  number: GameNumber,
) {
  game = random_game(players, hand_size, seed, number: number)
  expect game.turns.size <= players * hand_size + 3 * game.room()
  expect game.sales().size == players * hand_size
  expect Game(players, hand_size).in_hand.all(cheese => game.sales().any(it => it.cheese == cheese))
}

// This model has no racks. A cheese is sold by a later push onto the same rack, and its age comes
// from how many rounds have ended in between.
test "sales match a model that only counts pushes" (
  players: PlayerCount,
  hand_size: HandSize,
  seed: Int,
  number: GameNumber,
) {
  turns = random_game(players, hand_size, seed, number: number).turns
  room = [3, 4, 5, 6][players - 2]
  for rack_index, rack in Rack.all {
    var pushes = List<Int>()
    for now, turn in turns {
      if turn.move.rack != rack { continue }
      if pushes.size >= room and turns[pushes[pushes.size - room]].move.load is :cheese(cheese) {
        rounds = now / players - pushes[pushes.size - room] / players
        expect turn.sale?.cheese == cheese and turn.sale?.age == rounds * (rack_index + 1)
      } else {
        expect turn.sale is none
      }

      pushes.push(now)
    }
  }
}

test "scores and places match a model that takes off a point for each step" (
  players: PlayerCount,
  hand_size: HandSize,
  seed: Int,
  number: GameNumber,
) {
  game = random_game(players, hand_size, seed, number: number)
  var scores = List.filled(players, 0)
  for Sale { cheese, age, best_age } in game.sales() {
    steps = max(age, best_age) - min(age, best_age)
    if steps < 10 { scores[cheese.seat] += 10 - steps }
  }

  ranked = scores.sorted().reversed()
  expect Tally { players, games: [game] }.standings().map(seat => scores[seat]) == ranked
  for seat, score in scores {
    expect game.score(seat) == score and ranked.find(score) == game.place(seat) - 1
  }
}

test "replaying every turn gives the same game" (
  players: PlayerCount,
  hand_size: HandSize,
  seed: Int,
  number: GameNumber,
) {
  game = random_game(players, hand_size, seed, number: number)
  expect game.as_it_was(game.turns.size) == game
    and game.as_it_was(0) == Game(players, hand_size, number: number)
}
