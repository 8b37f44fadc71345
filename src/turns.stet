// Taking turns.
import calls
import error
import server/backend { Tx, User }
import server/private_rows { Private }
import ../share/game { Foul, Move, spec_mover }
import ./access
import ./cave { Cave }
import ./state { State }

// `turns_seen` is how many turns the player's screen showed, and `game_seen` which game. The racks
// may have changed since, and the same push could then sell a different cheese. A page from before
// there were matches names no game, so its push counts for the first, and is refused in any other.
export mutation push(
  user: User,
  edit db: State,
  edit tx: Tx,
  id: Text,
  turns_seen: Int,
  move: Move,
  game_seen: Int = 1,
) {
  // Every legal push is accepted, if it's from the player whose turn it is and they saw this board.
  claim succeeds
    == ((old db).caves.row(id) is some(was)
      and was.play is some(play)
      and was.seat_of(user.id) == spec_mover(play.game)
      and game_seen == play.game.number
      and turns_seen == play.game.turns.size
      and play.game.foul(move) is none)

  // It's saved as it was asked for, and the count of turns moves on, so it can't be made twice.
  claim if succeeds {
    db.caves.row(id)?.play?.numbered(game_seen) is some(game)
      and game.turns.size == turns_seen + 1
      and game.turns[turns_seen].move == move
      and not game.turns[turns_seen].is_automatic
  }

  claim same as push_if_legal

  push_if_legal(user, edit db, edit tx, id, turns_seen, move, game_seen)
}

// This is apart from `push` for the proof in secrecy.stet, since package.stet lets no code call
// that.
pub fn push_if_legal(
  user: User,
  edit db: State,
  edit tx: Tx,
  id: Text,
  turns_seen: Int,
  move: Move,
  game_seen: Int,
) fails calls.CallError | error.Error {
  (cave, seat) = access.seated(db, user, id)
  game = cave.started().game
  if game.is_over() { fail calls.invalid(explain(:game_over)) }
  if game_seen != game.number or turns_seen != game.turns.size {
    fail calls.invalid("The game has moved on since you saw it, so nothing was pushed.")
  }

  if seat != game.seat_to_move() { fail calls.forbidden("It isn't your turn.") }
  if game.foul(move) is some(foul) { fail calls.invalid(explain(foul)) }
  play_turn(edit db, tx.now, id, cave, move, is_automatic: false)
}

// Makes a legal move, for whoever's turn it is.
pub fn play_turn(edit db: State, now: Moment, id: Str, cave: Cave, move: Move, is_automatic: Bool) {
  claim cave.play is some(was) and last_move(db, id, was.game.number) == move

  // A sale goes by the best age that was dealt for this very game.
  claim cave.play is some(was)
    and db.caves.row(id)?.play?.numbered(was.game.number) is some(game)
    and if game.turns.last()?.sale is some(sale) {
      (old db).best_age_row(state.key_of(id, was.game.number, sale.cheese)) is some(row)
        and row == Private(row.owner, sale.best_age)
    }

  var play = cave.play else panic("the game has started")
  best_age = access.best_age_for_sale(db, id, play.game, move.rack)
  play.game.push(move, best_age, is_automatic: is_automatic)
  play.turn_began = now
  db.caves.put(id, cave.going_on(play, now))
}

pub spec fn last_move(db: State, id: Str, number: Int) -> Move? {
  db.caves.row(id)?.play?.numbered(number)?.turns.last()?.move
}

table explain(foul: Foul) -> Str {
  :game_over        => "This game is over."
  :not_in_hand      => "That cheese isn't in your hand."
  :hand_not_empty   => "You can't push a crate while you still have a cheese."
  :nothing_to_clear => "That rack has no cheese left. Push your crate onto one that has."
}
