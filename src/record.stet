// How a person has done in their finished games and matches.
import server/backend { User }
import ../share/cheese { top_points }
import ./access
import ./cave { Cave, Ended }
import ./seats
import ./state { State }

pub type Played = single_game | match_game(number: Int, of: Int) | whole_match

// `id` is the cave's.
pub data Outcome {
  id: Text,
  played: Played,
  name: Text,
  ended: Moment,
  rivals: List<Text>,
  place: Int,
  score: Int,
  sales: Int,
  perfect_sales: Int,
}

const recent_count = 3

// Every game that has ended, even in a match that hasn't, and every match that has. Both of these
// give the latest first.
export query all(user: User, db: State) -> List<Outcome> {
  caves = access.unfinished_caves(db, user) + access.finished_caves(db, user, db.caves.size())
  found = caves.map(((id, cave)) => outcomes(user, id, cave, rivals_in(db, user, cave)))
  latest_first(found)
}

// This has one outcome for each cave.
export query recent(user: User, db: State) -> List<Outcome> {
  caves = access.finished_caves(db, user, recent_count)
  found = caves.map(((id, cave)) => outcomes(user, id, cave, rivals_in(db, user, cave)))
  found.filter_map(it => it.first())
}

fn latest_first(found: [List<Outcome>]) -> List<Outcome> {
  found.flat_map(it => it).sorted_by(it => -it.ended.ms())
}

fn rivals_in(db: State, user: User, cave: Cave) -> List<Text> {
  seats.of(db, cave).filter(it => it.player != :person(user.id)).map(it => it.name)
}

// The match, if it's over, and then the games from the last to the first.
fn outcomes(user: User, id: Str, cave: Cave, rivals: [Text]) -> List<Outcome> {
  // The record shows the user's own score and place, and the time of the last push.
  claim every shown in result {
    cave.play is some(play)
      and cave.seat_of(user.id) is some(seat)
      and if shown.played is :whole_match {
        cave.is_finished()
          and shown.score == play.tally().total(seat)
          and shown.place == play.tally().place(seat)
          and shown.ended == play.turn_began
      } else {
        any ended in play.ended() {
          shown.score == ended.game.score(seat)
            and shown.place == ended.game.place(seat)
            and shown.ended == ended.at
            and if shown.played is :match_game(number, _) { number == ended.game.number }
        }
      }
  }

  (some(play), some(seat)) = (cave.play, cave.seat_of(user.id)) else return []
  games = play.ended().reversed().map(ended => game_outcome(id, cave, ended, seat, rivals))
  if not cave.setup.is_match() or not cave.is_finished() { return games }

  tally = play.tally()
  whole = Outcome {
    ..games[0],
    played: :whole_match,
    place: tally.place(seat),
    score: tally.total(seat),
    sales: games.sum(it => it.sales),
    perfect_sales: games.sum(it => it.perfect_sales),
  }

  [whole] + games
}

fn game_outcome(id: Str, cave: Cave, ended: Ended, seat: Int, rivals: [Text]) -> Outcome {
  Ended { game, at } = ended
  sales = game.sales().filter(sale => sale.cheese.seat == seat)
  Outcome {
    id,
    played: if cave.setup.is_match() {
      :match_game(game.number, cave.game_count())
    } else {
      :single_game
    },
    name: cave.setup.name,
    ended: at,
    rivals,
    place: game.place(seat),
    score: game.score(seat),
    sales: sales.size,
    perfect_sales: sales.count(sale => sale.points() == top_points),
  }
}
