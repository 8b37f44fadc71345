// The breaks between a match's games.
import calls
import server/backend { Tx, User }
import ./access
import ./cave { Ready }
import ./state { State }

// `after_game` is the game whose results the player's screen showed.
export mutation ready(user: User, edit db: State, edit tx: Tx, id: Text, after_game: Int) {
  claim succeeds
    == ((old db).caves.row(id) is some(was)
      and was.players.has(:person(user.id))
      and was.is_in_break()
      and was.play?.game.number == after_game)

  claim if succeeds {
    db.caves.row(id) is some(saved)
      and saved.play is some(play)
      and play.ready.any(it => it.after_game == after_game and it.seat == saved.seat_of(user.id))
  }

  (cave, seat) = access.seated(db, user, id)
  var play = cave.started()
  if not cave.is_in_break() or after_game != play.game.number {
    fail calls.invalid("That break is over, or hasn't begun.")
  }

  press = Ready { after_game: play.game.number, seat }
  if not play.ready.has(press) { play.ready.push(press) }
  db.caves.put(id, cave.going_on(play, tx.now))
}
