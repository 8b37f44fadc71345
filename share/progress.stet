// The proofs that a game never gets stuck, and always ends, and that a match's order is fair.
// Nothing calls them. `State.rules` has every saved game start as a new one and move on by legal
// pushes, so each of those is sound.
import ./cheese { BestAge }
import ./game { Game, GameNumber, HandSize, Move, PlayerCount, spec_pieces, turn_order }
import ./rack { Piece, Rack }

// No rack is overfull, and everyone has pushed a cheese on each of their turns while they had any.
spec fn is_sound(game: Game) -> Bool {
  (every rack: Rack { spec_pieces(game, rack).size <= game.players + 1 })
    and game.in_hand.all(cheese => 0 <= cheese.seat < game.players)
    and every seat in 0..game.players {
      held(game, seat) == max(0, game.hand_size - turns_taken(game, seat))
    }
}

spec fn held(game: Game, seat: Int) -> Int { game.in_hand.count(cheese => cheese.seat == seat) }

spec fn turns_taken(game: Game, seat: Int) -> Int {
  place = (seat - (game.number - 1)).floor_mod(game.players)
  game.turns.size / game.players + if place < game.turns.size % game.players { 1 } else { 0 }
}

// No more turns than this are left. A cheese takes one push to leave its hand, and up to six more
// to be sold.
spec fn turns_left(game: Game) -> Int {
  game.in_hand.size * 7
    + pushes_to_clear(game.cool, game.players + 1)
    + pushes_to_clear(game.mild, game.players + 1)
    + pushes_to_clear(game.warm, game.players + 1)
}

spec fn pushes_to_clear(shelf: [Piece], room: Int) -> Int {
  if shelf.find_where(piece => piece.load is :cheese(_)) is some(slot) { room - slot } else { 0 }
}

pub fn a_new_game_is_sound(
  players: PlayerCount,
  hand_size: HandSize,
  number: GameNumber,
) -> ProofOnly<Bool> {
  claim result

  proof_only(is_sound(Game(players, hand_size, number: number)))
}

pub fn a_push_brings_the_end_nearer(
  edit game: Game,
  move: Move,
  best_age: BestAge?,
  is_automatic: Bool,
) {
  proved require is_sound(game)
  claim is_sound(game)
  claim 0 <= turns_left(game) < turns_left(old game)

  game.push(move, best_age, is_automatic: is_automatic)
}

pub fn there_is_a_move(game: Game) -> Bool {
  proved require is_sound(game) and not game.is_over()
  claim result

  (seat, moves) = (game.seat_to_move(), game.legal_moves())
  if game.in_hand.first_where(cheese => cheese.seat == seat) is some(cheese) {
    return moves.has(Move { load: :cheese(cheese), rack: :cool })
  }

  // Nobody has had fewer turns than this player, so every hand is empty, and a rack has a cheese.
  prove held(game, seat) == 0
  prove every other in 0..game.players { held(game, other) == 0 }
  prove if game.in_hand.size > 0 { held(game, game.in_hand[0].seat) > 0 }
  prove game.in_hand.is_empty()
  Rack.all.any(rack => moves.has(Move { load: :crate, rack }))
}

pub proof fn turns_follow_the_order(game: Game) {
  claim game.order().get(game.turns.size % game.players) == game.seat_to_move()
}

pub proof fn the_first_goes_last(players: PlayerCount, number: GameNumber, next: GameNumber) {
  spec order = turn_order(players, number)
  claim turn_order(players, 1) == range_list(0, players)
  claim if next == number + 1 { turn_order(players, next) == order[1..] + [order[0]] }
}

pub proof fn each_player_has_each_place_once(players: PlayerCount, seat: Int, place: Int) {
  require 0 <= seat < players and 0 <= place < players

  spec theirs = (seat - place).floor_mod(players) + 1
  claim 1 <= theirs <= players
  claim every number: GameNumber {
    if number <= players {
      (turn_order(players, number)[place] == seat) == (number == theirs)
    }
  }
}
