import ./cheese { Cheese, Variety }
import ./game { push_next }
import ./rack { Rack }

const brie = Cheese { seat: 0, variety: :brie }
const gouda = Cheese { seat: 0, variety: :gouda }
const rivals_brie = Cheese { seat: 1, variety: :brie }

fn at_age(racked: Cheese, age: Int) -> Piece { Piece { turn: 0, load: :cheese(racked), age } }

test "a cheese is worth what it would earn at its age, and a crate has no worth" {
  secrets = [Secret { cheese: gouda, best_age: 9 }, Secret { cheese: brie, best_age: 3 }]
  expect [0, 3, 6, 9, 12, 15].filter_map(age => of_piece(at_age(brie, age), secrets))
    == [7, 10, 7, 4, 1, 0]
  expect of_piece(Piece { turn: 0, load: :crate, age: each(0, 30) }, secrets) is none
}

test "a rival's cheese has no known worth until it's too old for any best age" {
  secrets = [Secret { cheese: brie, best_age: 3 }]
  expect of_piece(at_age(rivals_brie, each(0..22)), secrets) is none
  expect of_piece(at_age(rivals_brie, each(22, 23, 141)), secrets) == 0
}

test "a total has a player's own cheeses on all three racks, and none from their hand" {
  secrets = List.filled_by(4, index => Secret {
    cheese: Cheese { seat: 0, variety: Variety.all[index] },
    best_age: 4 + index,
  })

  var game = Game(2, 4)
  expect on_the_racks(game, 0, secrets) is none
  for rack in [Rack.cool, :cool, :mild, :mild, :warm, :warm] { push_next(edit game, rack) }

  // They're aged 3, 4 and 3, and are best at 4, 5 and 6.
  expect on_the_racks(game, 0, secrets) == 9 + 9 + 7
}

test "there's no total that leaves out a cheese whose worth isn't known" {
  var game = Game { players: 2, hand_size: 2, in_hand: [], warm: [at_age(brie, 24)] }
  expect on_the_racks(game, 0, []) == 0
  game.cool.push(at_age(gouda, 7))
  expect on_the_racks(game, 0, []) is none
}
