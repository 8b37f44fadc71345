// The players in a cave, as the page shows them.
import ../share/player { Player }
import ./account
import ./cave { Cave }
import ./state { State }

pub data Seat { key player: Player, name: Text, is_host: Bool }

pub fn of(db: State, cave: Cave) -> List<Seat> {
  cave.players.map(player => Seat {
    player,
    name: name_of(db, player),
    is_host: player == :person(cave.host_id),
  })
}

fn name_of(db: State, player: Player) -> Text {
  match player {
    :person(id) => account.name_of(db, id)
    :computer(mouse) => mouse.title
  }
}
