import ../share/game { max_players, min_players }

const everyone: List<Player> = [
  :person("ann"), :computer(:pip), :person("bo"), :computer(:nibbles), :person("cy"),
]

// This tries every draw for every size of game, so it leaves nothing to chance.
test "every order of the players comes from the same number of draws" {
  players = everyone[..each(min_players..max_players + 1)]
  var times = Map<List<Player>, Int>()
  for draw in 0..draw_count {
    order = drawn(players, draw)
    expect order.size == players.size and players.all(player => order.has(player))
    times.get_or_insert(order, 0) += 1
  }

  orders = [2, 6, 24, 120][players.size - 2]
  expect times.size == orders and times.all((_, count) => count * orders == draw_count)
}
