// What a player sees of their caves.
import server/backend { User }
import ../share/cheese { Secret }
import ../share/game { Game }
import ../share/player { Seat }
import ../share/setup { Setup }
import ./access
import ./cave { Cave }
import ./rematch
import ./seats
import ./state { State }

pub type Status =
  | gathering
  | my_turn(deadline: Moment)
  | their_turn(name: Text)
  | my_ready(deadline: Moment)
  | between_games

// `game_number` is that of the latest game to have started.
pub data Summary {
  key id: Text,
  setup: Setup,
  seats: List<Seat>,
  status: Status,
  game_number: Int?,
}

export query mine(user: User, db: State) -> List<Summary> {
  claim if succeeds {
    every shown in result {
      db.caves.row(shown.id) is some(cave) and cave.players.has(:person(user.id))
    }
  }

  access.unfinished_caves(db, user)
    .map(((id, cave)) => summary(id, cave, seats.of(db, cave), cave.seat_of(user.id)))
}

fn summary(id: Str, cave: Cave, all_seats: List<Seat>, my_seat: Int?) -> Summary {
  claim result.id == id
  claim (result.status is :my_turn(_))
    == (cave.play is some(play) and not play.game.is_over() and my_seat == play.game.seat_to_move())
  claim (result.status is :my_ready(_)) == (my_seat is some(seat) and cave.awaited().has(seat))

  status: Status = match (cave.play?.game.seat_to_move(), cave.deadline()) {
    (_, some(deadline)) if cave.awaited().any(seat => seat == my_seat) => :my_ready(deadline)
    _ if cave.is_in_break() => :between_games
    (some(seat), some(deadline)) if seat == my_seat => :my_turn(deadline)
    (some(seat), _) => :their_turn(all_seats[seat].name)
    (none, _) => :gathering
  }

  Summary { id, setup: cave.setup, seats: all_seats, status, game_number: cave.play?.game.number }
}

// `secrets` has the best ages of the user's own cheeses in `game`, and `earlier` a match's games
// before that one. `awaited` has the seats of those whom a break is waiting for.
pub data Table {
  game: Game,
  secrets: List<Secret>,
  deadline: Moment?,
  has_rematch: Bool,
  earlier: List<Game>,
  awaited: List<Int>,
}

pub type Stage = waiting(invitation: Text) | playing(Table)

pub data CaveView {
  id: Text,
  setup: Setup,
  seats: List<Seat>,
  my_seat: Int,
  is_host: Bool,
  stage: Stage,
}

export query one(user: User, db: State, id: Text) -> CaveView {
  (cave, my_seat) = access.seated(db, user, id)
  CaveView {
    id,
    setup: cave.setup,
    seats: seats.of(db, cave),
    my_seat,
    is_host: access.is_host(user, cave),
    stage: match cave.play {
      none => :waiting(cave.invitation)
      some(play) => :playing(Table {
        game: play.game,
        secrets: access.own_secrets(db, user, id, play.game, my_seat),
        deadline: cave.deadline(),
        has_rematch: rematch.waiting(db, cave) is not none,
        earlier: play.earlier.map(ended => ended.game),
        awaited: cave.awaited(),
      })
    },
  }
}
