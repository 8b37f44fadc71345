import ../share/game { max_players, min_players }

const everyone: List<Player> = [
  :person("ann"), :computer(:pip), :person("bo"), :computer(:nibbles), :person("cy"),
]

// This tries every draw for every size of game, so it leaves nothing to chance.
test "every order of the players comes from the same number of draws" {
  players = everyone[..each(min_players..max_players + 1)]
  var times = Map<List<Player>, Int>()
  for draw in 0..draw_count {
    order = drawn(players, draw)
    expect order.size == players.size and players.all(player => order.has(player))
    times.get_or_insert(order, 0) += 1
  }

  orders = [2, 6, 24, 120][players.size - 2]
  expect times.size == orders and times.all((_, count) => count * orders == draw_count)
}

// Random numbers for a test that chooses the order of play. All the others are left to chance.
pub data FixedOrder { draw: Draw }

pub FixedOrder is Random {
  fn below(self, n: Int) -> Int {
    if n == draw_count { @draw } else { Random.below(n) }
  }

  fn bytes(self, n: Int) -> List<u8> { Random.bytes(n) }
}

pub const as_joined: Draw = 0
pub const guest_first: Draw = 1
pub const nibbles_ann_pip: Draw = 2  // if Ann has added two computer players

expect drawn(everyone, as_joined) == everyone
expect drawn(everyone[..2], guest_first) == everyone[..2].reversed()

expect drawn([:person("ann"), :computer(:pip), :computer(:nibbles)], nibbles_ann_pip)
  == [:computer(:nibbles), :person("ann"), :computer(:pip)]
