import ../../share/game { push_next }
import ../../share/player { Seat }

fn company_of(my_seat: Int) -> Company {
  names: List<Text> = ["Ann", "Bo"]
  seats = names.map(name => Seat { player: :person(name), name, is_host: false, is_away: false })
  Company { seats, my_seat }
}

// Ann's only cheese is sold at age 2, and Bo's at age 4.
fn finished(anns_best: Int, bos_best: Int) -> Game {
  var game = Game(2, 1)
  for _ in 0..4 { push_next(edit game, :mild, best_age: anns_best) }
  push_next(edit game, :mild, best_age: bos_best)
  game
}

test "the verdict names the winner, or those who tie" {
  expect verdict(finished(5, 4), company_of(0)) == "Bo wins with 10 points"
  expect verdict(finished(5, 4), company_of(1)) == "You win with 10 points!"
  expect verdict(finished(3, 5), company_of(0)) == "Ann and Bo share the win with 9 points"
}
