// The colored disc that stands for a player wherever they appear.
import icons { Icon }
import unicode
import ../../share/player { Seat }

pub view Token(seat: Seat, number: Int) {
  <span class="token seat-{number}" aria-hidden="true">
    if seat.player is :computer(_) { <Icon name={icons.rat}/> } else { {initial(seat.name)} }
  </span>
}

fn initial(name: Str) -> Text {
  for letter in unicode.trim(name).chars { return unicode.upper("{letter}") }
  "?"
}
