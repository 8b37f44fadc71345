// The players in a cave, as the page shows them.
import ../share/name { ShownName }
import ../share/player { Player, Seat }
import ./account
import ./cave { Cave }
import ./state { State }

pub fn of(db: State, cave: Cave) -> List<Seat> {
  List.filled_by(cave.players.size, seat => Seat {
    player: cave.players[seat],
    name: name_of(db, cave.players[seat]),
    is_host: cave.players[seat] == :person(cave.host_id),
    is_away: cave.play is some(play) and not cave.is_finished() and play.away.has(seat),
  })
}

fn name_of(db: State, player: Player) -> ShownName {
  match player {
    :person(id) => account.name_of(db, id)
    :computer(mouse) => mouse.title
  }
}
