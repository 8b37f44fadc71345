import ../../share/game { push_next }
import ../../share/player { Seat }
import ../../share/tally { scoring }

fn company_of(my_seat: Int) -> Company {
  names: List<Text> = ["Ann", "Bo"]
  seats = names.map(name => Seat { player: :person(name), name, is_host: false, is_away: false })
  Company { seats, my_seat }
}

// Ann's only cheese is sold at age 2, and Bo's at age 4.
fn finished(anns_best: Int, bos_best: Int) -> Tally {
  var game = Game(2, 1)
  for _ in 0..4 { push_next(edit game, :mild, best_age: anns_best) }
  push_next(edit game, :mild, best_age: bos_best)
  Tally { players: 2, games: [game] }
}

fn heading(tally: Tally, contest: Text?, company: Company) -> Text {
  said = verdict(tally, contest, company)
  "{said.before}{contest.map(it => " {it}") else ""}{said.after}"
}

test "the verdict names the winner, or those who tie" {
  expect heading(finished(5, 4), none, company_of(0)) == "Bo wins with 10 points"
  expect heading(finished(5, 4), none, company_of(1)) == "You win with 10 points!"
  expect heading(finished(3, 5), none, company_of(0)) == "Ann and Bo share the win with 9 points"
}

test "a match's verdict goes by games won when the totals are equal" {
  tally = Tally {
    players: 3,
    games: [scoring([30, 25, 20]), scoring([30, 25, 20]), scoring([20, 30, 20])],
  }

  expect heading(tally, "the match", company_of(1)) == "Ann wins the match with 80 points"
  expect heading(finished(3, 5), "game 1", company_of(0))
    == "Ann and Bo share the win in game 1 with 9 points"
}
