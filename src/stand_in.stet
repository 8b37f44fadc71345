// The computer plays for its own seats, for people who are away, and for anyone whose time runs
// out. It also ends a break whose time is up.
import server/backend { Tx, User }
import server/jobs
import ./access
import ./state { database, State }
import ./strategy
import ./turns

// Runs until the server stops.
pub fn play_due_turns() {
  jobs.when_due(database, db => db.caves.times(it => it.due), play_due_turn)
}

pub fn play_due_turn(edit db: State, edit tx: Tx, id: Str) {
  // Once its deadline has come, a cave moves on by a turn or to its next game, whatever the limits.
  claim (old db).caves.row(id)?.play?.game is some(was)
    and db.caves.row(id)?.play is some(play)
    and if was.is_over() {
      play.game.number == was.number + 1
    } else {
      play.numbered(was.number)?.turns.size == was.turns.size + 1
    }

  cave = db.caves.get(id) else panic("a cave that's due is there")
  if not cave.is_due(tx.now) { panic("this only runs once a turn is due") }

  play = cave.play else never
  if cave.is_in_break() { return db.caves.put(id, cave.going_on(play, tx.now)) }

  prove not play.game.is_over()
  move = strategy.choose(play.game, access.hints_for_mover(db, id, cave))
  turns.play_turn(edit db, tx.now, id, cave, move, is_automatic: true)
}

export mutation set_away(user: User, edit db: State, edit tx: Tx, id: Text, is_away: Bool) {
  claim if succeeds {
    db.caves.row(id) is some(saved)
      and saved.play is some(play)
      and saved.seat_of(user.id) is some(seat)
      and play.away.has(seat) == is_away
  }

  (cave, seat) = access.seated(db, user, id)
  var play = cave.started()
  play.away.retain(other => other != seat)
  if is_away { play.away.push(seat) }
  db.caves.put(id, cave.going_on(play, tx.now))
}
