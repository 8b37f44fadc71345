// How a match is scored.
import ./game { Game, PlayerCount, spec_score }

// `games` has those that have started, so the last may not be over.
pub data Tally { players: PlayerCount, games: List<Game> }

pub fn Tally.total(self, seat: Int) -> Int {
  claim result == spec_total(self, seat)

  @games.sum(game => game.score(seat))
}

// A shared first place counts as a win.
pub fn Tally.wins(self, seat: Int) -> Int {
  claim result == spec_wins(self, seat)

  @games.count(game => game.is_over() and game.place(seat) == 1)
}

// 1 is first. Players who have the same total and as many wins share a place.
pub fn Tally.place(self, seat: Int) -> Int {
  claim result == 1 + range_list(0, @players).count(other => spec_is_ahead(self, other, seat))

  @seats().count(other => @rank(other) < @rank(seat)) + 1
}

// The seats, from first place to last.
pub fn Tally.standings(self) -> List<Int> {
  claim is_permutation(result, range_list(0, @players))
  claim every i in 1..result.size { not spec_is_ahead(self, result[i], result[i - 1]) }

  @seats().sorted_by(seat => @rank(seat))
}

fn Tally.seats(self) -> List<Int> { List.filled_by(@players, seat => seat) }

// This is lower for a player who has done better.
fn Tally.rank(self, seat: Int) -> (Int, Int) { (-@total(seat), -@wins(seat)) }

// ## What the claims mean

spec fn spec_total(tally: Tally, seat: Int) -> Int {
  tally.games.sum(game => spec_score(game, seat))
}

spec fn spec_wins(tally: Tally, seat: Int) -> Int {
  tally.games.count(game => {
    game.is_over()
      and every other in 0..game.players { spec_score(game, other) <= spec_score(game, seat) }
  })
}

spec fn spec_is_ahead(tally: Tally, one: Int, other: Int) -> Bool {
  if spec_total(tally, one) == spec_total(tally, other) {
    spec_wins(tally, one) > spec_wins(tally, other)
  } else {
    spec_total(tally, one) > spec_total(tally, other)
  }
}
