// The badge that stands for a player wherever they appear.
import icons { Icon }
import unicode
import ../../share/player { Seat }

pub view Token(seat: Int, occupant: Seat) {
  <span class="token seat-{seat}" aria-hidden="true">
    <span class="symbol"><Symbol seat={seat}/></span>
    if occupant.player is :computer(_) {
      <Icon name={icons.rat}/>
    } else {
      {initial(occupant.name)}
    }
  </span>
}

// This goes by seat, so it tells players apart whatever their names, and without color.
view Symbol(seat: Int) {
  match seat {
    0 => <Icon name={icons.heart}/>
    1 => <Icon name={icons.star}/>
    2 => <Icon name={icons.triangle}/>
    3 => <Icon name={icons.moon}/>
    else => <Icon name={icons.square}/>
  }
}

fn initial(name: Str) -> Text {
  for letter in unicode.trim(name).chars { return unicode.upper("{letter}") }
  "?"
}
