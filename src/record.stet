// How a person has done in their finished games.
import server/backend { User }
import ../share/cheese { top_points }
import ./access
import ./cave { Cave }
import ./seats
import ./state { State }

pub data Outcome {
  key id: Text,
  name: Text,
  ended: Moment,
  rivals: List<Text>,
  place: Int,
  score: Int,
  sales: Int,
  perfect_sales: Int,
}

const recent_count = 3

// Both of these give the latest first.
export query all(user: User, db: State) -> List<Outcome> { outcomes(db, user, db.caves.size()) }
export query recent(user: User, db: State) -> List<Outcome> { outcomes(db, user, recent_count) }

fn outcomes(db: State, user: User, limit: Size) -> List<Outcome> {
  found = access.finished_caves(db, user, limit).map(((id, cave)) => outcome(db, user, id, cave))
  found.filter_map(it => it)
}

fn outcome(db: State, user: User, id: Str, cave: Cave) -> Outcome? {
  // The record shows the user's own score and place, and the time of the last push.
  claim if result is some(shown) {
    cave.play is some(play)
      and cave.seat_of(user.id) is some(seat)
      and shown.score == play.game.score(seat)
      and shown.place == play.game.place(seat)
      and shown.ended == play.turn_began
  }

  (play, seat) = (try cave.play, try cave.seat_of(user.id))
  sales = play.game.sales().filter(sale => sale.cheese.seat == seat)
  Outcome {
    id,
    name: cave.setup.name,
    ended: play.turn_began,
    rivals: seats.of(db, cave).filter(it => it.player != :person(user.id)).map(it => it.name),
    place: play.game.place(seat),
    score: play.game.score(seat),
    sales: sales.size,
    perfect_sales: sales.count(sale => sale.points() == top_points),
  }
}
