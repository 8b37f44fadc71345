// Who can sit at a cave.
import ./name { ShownName }

// The computer's players are the mice that live there.
pub table Mouse | title: Str {
  pip           | "Pip"
  nibbles       | "Nibbles"
  crumb         | "Crumb"
  squeak        | "Squeak"
}

pub type Player = person(id: Text) | computer(Mouse)

// A player, as the page shows them. A `seat` is always an index into a list of these, and the one
// that's there is its `occupant`.
pub data Seat { key player: Player, name: ShownName, is_host: Bool, is_away: Bool }

// Whom a player's private rows belong to. No account has the computer's id.
pub fn Player.owner_id(self) -> Text {
  claim result == if self is :person(id) { id } else { "computer" }

  match self {
    :person(id) => id
    :computer(_) => "computer"
  }
}
