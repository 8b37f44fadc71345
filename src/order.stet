// The order of play, which one random number decides.
import ../share/player { Player }

// Five players have 120 orders. Two, three and four have 2, 6 and 24, which all divide that. So one
// draw is fair to a game of any size, and can be made before the players are counted.
pub const draw_count = 120

pub type Draw = Int where 0 <= it < draw_count

// Each digit of the draw picks the next player from those who are left.
pub fn drawn(players: [Player], draw: Draw) -> List<Player> {
  claim is_permutation(result, players)

  var left: List<Player> = copy players, picked = List<Player>(), digits: Int = draw
  while not left.is_empty() {
    invariant is_permutation(picked + left, players)

    choices = left.size
    picked.push(left.remove(digits % choices))
    digits /= choices
  }

  picked
}
