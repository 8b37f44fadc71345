// Who can sit at a cave.

// The computer's players are the mice that live there.
pub table Mouse | title: Str {
  pip           | "Pip"
  nibbles       | "Nibbles"
  crumb         | "Crumb"
  squeak        | "Squeak"
}

pub type Player = person(id: Text) | computer(Mouse)
