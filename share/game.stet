// A game as everyone at the table sees it. It holds no secret, since a best age only enters it with
// the sale that reveals it.
import ./cheese { BestAge, Cheese, Sale, Variety, spec_points }
import ./rack { Load, Piece, Rack, Shelf }

pub const min_players = 2
pub const max_players = 5

pub type PlayerCount = Int where min_players <= it <= max_players
pub type HandSize = Int where 1 <= it <= 8

// Which game of a match this is. A single game is number 1.
pub type GameNumber = Int where 1 <= it <= max_players

pub data Move { load: Load, rack: Rack }

// `is_automatic` says that the computer chose the move.
pub data Turn { seat: Int, move: Move, sale: Sale?, is_automatic: Bool }

// Players keep their seats all through a match, and each game starts one seat further on.
pub data Game {
  players: PlayerCount,
  hand_size: HandSize,
  in_hand: List<Cheese>,
  cool: Shelf = [],
  mild: Shelf = [],
  warm: Shelf = [],
  turns: List<Turn> = [],
  number: GameNumber = 1,
}

pub type Foul = game_over | not_in_hand | hand_not_empty | nothing_to_clear

pub fn Game.new(players: PlayerCount, hand_size: HandSize, number: GameNumber = 1) -> Game {
  claim result == Game { players, hand_size, in_hand: result.in_hand, number }
  claim every seat in 0..players {
    result.in_hand.count(cheese => cheese.seat == seat) == hand_size
  }

  // Each player has one cheese of each of the first few varieties.
  claim every cheese: Cheese {
    result.in_hand.has(cheese) == (0 <= cheese.seat < players and Int(cheese.variety) < hand_size)
  }

  claim every i, cheese in result.in_hand { i == cheese.seat * hand_size + Int(cheese.variety) }

  var in_hand = List<Cheese>()
  for seat in 0..players {
    invariant every other: Int {
      in_hand.count(it => it.seat == other) == if 0 <= other < seat { hand_size } else { 0 }
    }

    for dealt, variety in Variety.all[..hand_size] {
      invariant every other: Int {
        in_hand.count(it => it.seat == other)
          == if 0 <= other < seat { hand_size } else if other == seat { dealt } else { 0 }
      }

      in_hand.push(Cheese { seat, variety })
    }
  }

  Game { players, hand_size, in_hand, number }
}

// How many pieces fit on a rack. With more players it's longer, or nothing would have time to age.
pub fn Game.room(self) -> Int { @players + 1 }

pub fn Game.shelf(self, rack: Rack) -> edit Shelf {
  match rack {
    :cool => @cool
    :mild => @mild
    :warm => @warm
  }
}

pub fn Game.seat_to_move(self) -> Int {
  claim result == spec_mover(self)

  (@number - 1 + @turns.size) % @players
}

// The seats, in the order of their turns in a game with this number.
pub fn turn_order(players: PlayerCount, number: GameNumber) -> List<Int> {
  List.filled_by(players, place => (number - 1 + place) % players)
}

pub fn Game.order(self) -> List<Int> { turn_order(@players, @number) }

// Rounds count from 1.
pub fn Game.round(self) -> Int { @turns.size / @players + 1 }

pub fn Game.hand(self, seat: Int) -> List<Cheese> { @in_hand.filter(cheese => cheese.seat == seat) }

pub fn Game.is_over(self) -> Bool {
  claim result
    == (@in_hand.is_empty()
      and every rack: Rack { spec_pieces(self, rack).all(it => it.load is :crate) })

  @in_hand.is_empty() and not Rack.all.any(it => rack.has_cheese(@shelf(it)))
}

// Returns why the player whose turn it is can't make this move, or none if they can.
pub fn Game.foul(self, move: Move) -> Foul? {
  // A cheese can go on any rack, but only from the hand of the player whose turn it is.
  claim if move.load is :cheese(cheese) {
    (result is none) == (cheese.seat == spec_mover(self) and @in_hand.has(cheese))
  }

  // A crate needs an empty hand, and a rack that still has a cheese.
  claim if move.load is :crate {
    (result is none)
      == (@in_hand.all(cheese => cheese.seat != spec_mover(self))
        and spec_pieces(self, move.rack).any(piece => piece.load is :cheese(_)))
  }

  if @is_over() { return :game_over }

  seat = @seat_to_move()
  match move.load {
    :cheese(cheese) if cheese.seat != seat or not @in_hand.has(cheese) => :not_in_hand
    :crate if @in_hand.any(cheese => cheese.seat == seat) => :hand_not_empty
    // Every crate has to bring a sale nearer, so that the game ends.
    :crate if not rack.has_cheese(@shelf(move.rack)) => :nothing_to_clear
    else => none
  }
}

// The piece that the next push onto this rack will drop, if the rack is full.
pub fn Game.at_the_edge(self, rack: Rack) -> Piece? {
  spec shelf = spec_pieces(self, rack)
  claim result == if shelf.size > @players { shelf.last() } else { none }

  if @shelf(rack).size >= @room() { @shelf(rack).last() } else { none }
}

// Plays a turn. `best_age` is that of the cheese at the rack's edge, if there is one.
pub fn Game.push(edit self, move: Move, best_age: BestAge?, is_automatic: Bool = false) {
  require @foul(move) is none
  require if @at_the_edge(move.rack)?.load is some(:cheese(_)) { best_age is not none }

  spec before = old self
  claim @players == before.players and @hand_size == before.hand_size and @number == before.number
  claim @turns == before.turns + [spec_turn(before, move, best_age, is_automatic)]
  claim @cool == spec_shelf(before, move, :cool, steps: 1)
  claim @mild == spec_shelf(before, move, :mild, steps: 2)
  claim @warm == spec_shelf(before, move, :warm, steps: 3)

  // The cheese that's pushed leaves its hand, and no other does.
  claim every cheese: Cheese {
    @in_hand.count(it => it == cheese)
      == before.in_hand.count(it => it == cheese) - if move.load == :cheese(cheese) { 1 } else { 0 }
  }

  // No cheese is lost, copied or sold twice.
  claim every cheese: Cheese { copies(self, cheese) == copies(before, cheese) }

  // A sale's points go to the cheese's owner, whoever pushed it out.
  claim every seat: Int {
    @score(seat) - before.score(seat)
      == if @turns.last()?.sale is some(sale) and sale.cheese.seat == seat {
        sale.points()
      } else {
        0
      }
  }

  if move.load is :cheese(cheese) { _ = @in_hand.remove(@in_hand.find(cheese) else never) }
  (room, piece) = (@room(), Piece { turn: @turns.size, load: move.load })
  dropped = rack.slide(edit @shelf(move.rack), room, piece)
  @turns.push(Turn { seat: @seat_to_move(), move, sale: sale_of(dropped, best_age), is_automatic })
  prove every cheese: Cheese { copies(self, cheese) == copies(before, cheese) }
  if @turns.size % @players == 0 { @age_racks() }
}

fn sale_of(dropped: Piece?, best_age: BestAge?) -> Sale? {
  Piece { load: :cheese(cheese), age, .. } = try dropped else return none
  Sale { cheese, age, best_age: try best_age }
}

fn Game.age_racks(edit self) {
  claim every cheese: Cheese { copies(self, cheese) == copies(old self, cheese) }

  @cool = rack.aged(@cool, Rack.cool.speed)
  @mild = rack.aged(@mild, Rack.mild.speed)
  @warm = rack.aged(@warm, Rack.warm.speed)
}

pub fn Game.sales(self) -> List<Sale> { @turns.filter_map(turn => turn.sale) }

pub fn Game.score(self, seat: Int) -> Int {
  claim result == spec_score(self, seat)

  @turns.sum(turn => if turn.sale is some(sale) and sale.cheese.seat == seat {
    sale.points()
  } else {
    0
  })
}

// 1 is first. Players with equal scores share a place.
pub fn Game.place(self, seat: Int) -> Int {
  claim result
    == 1 + range_list(0, @players).count(other => spec_score(self, other) > spec_score(self, seat))

  var place = 1
  for other in 0..@players {
    if @score(other) > @score(seat) { place += 1 }
  }

  place
}

// The game as it stood after its first `count` turns.
pub fn Game.as_it_was(self, count: Int) -> Game {
  var earlier = Game(@players, @hand_size, number: @number)
  for turn in @turns[..count] {
    earlier.push(turn.move, turn.sale?.best_age, is_automatic: turn.is_automatic)
  }

  earlier
}

pub fn Game.legal_moves(self) -> List<Move> {
  claim every move: Move { result.has(move) == (@foul(move) is none) }

  loads = @hand(@seat_to_move()).map(cheese => Load.cheese(cheese)) + [Load.crate]
  moves = loads.flat_map(load => Rack.all.map(rack => Move { load, rack }))
  prove every move: Move {
    if @foul(move) is none { loads.has(move.load) }
  }

  prove every move: Move {
    Rack.all.map(rack => Move { load: move.load, rack })[Int(move.rack)] == move
  }

  prove every move: Move {
    if loads.has(move.load) { moves.has(move) }
  }

  moves.filter(move => @foul(move) is none)
}

// ## What the claims mean
// These are never run. They say in another way what a push does, so that a slip in one is noticed.

pub spec fn spec_mover(game: Game) -> Int { (game.turns.size + game.number - 1) % game.players }

pub spec fn spec_pieces(game: Game, rack: Rack) -> [Piece] {
  match rack {
    :cool => game.cool
    :mild => game.mild
    :warm => game.warm
  }
}

spec fn spec_turn(game: Game, move: Move, best_age: BestAge?, is_automatic: Bool) -> Turn {
  sale = spec_sale(game, move.rack, best_age)
  Turn { seat: spec_mover(game), move, sale, is_automatic }
}

spec fn spec_sale(game: Game, rack: Rack, best_age: BestAge?) -> Sale? {
  shelf = spec_pieces(game, rack)
  if shelf.size <= game.players { return none }
  farthest = shelf[shelf.size - 1]
  :cheese(cheese) = farthest.load else return none
  Sale { cheese, age: farthest.age, best_age: try best_age }
}

// What's on `rack` after a move, if it ages its pieces by `steps` in a round.
spec fn spec_shelf(game: Game, move: Move, rack: Rack, steps: Int) -> [Piece] {
  shelf = spec_pieces(game, rack)
  kept = if shelf.size > game.players { shelf[..shelf.size - 1] } else { shelf }
  pushed = if move.rack == rack {
    [Piece { turn: game.turns.size, load: move.load }] + kept
  } else {
    shelf
  }

  ends_round = (game.turns.size + 1) % game.players == 0
  if ends_round {
    pushed.map(piece => Piece { ..piece, age: piece.age + steps })
  } else {
    pushed
  }
}

pub spec fn spec_score(game: Game, seat: Int) -> Int {
  game.turns.sum(turn => match turn.sale {
    some(sale) if sale.cheese.seat == seat => spec_points(sale.age, sale.best_age)
    else => 0
  })
}

// How many times a cheese is in a hand, on a rack or sold.
spec fn copies(game: Game, cheese: Cheese) -> Int {
  game.in_hand.count(it => it == cheese)
    + rack.copies(game.cool, cheese)
    + rack.copies(game.mild, cheese)
    + rack.copies(game.warm, cheese)
    + game.turns.count(turn => turn.sale?.cheese == cheese)
}
