// Phrases that several screens use.
import ../../share/cheese { Cheese }
import ../../share/player { Seat }
import ../../share/setup { Setup }

pub fn setup(chosen: Setup) -> Text {
  "{chosen.length.hand_size} cheeses each · {chosen.pace.title} for a turn"
}

pub fn game_of(number: Int, count: Int) -> Text { "Game {number} of {count}" }

pub fn points(count: Int) -> Text { count.with_noun("point", "points") }

pub table place(number: Int) -> Text {
  1    => "1st"
  2    => "2nd"
  3    => "3rd"
  else => "{number}th"
}

// The players at a table, and which of them is reading.
pub data Company { seats: List<Seat>, my_seat: Int }

// For the start of a sentence.
pub fn Company.name(self, seat: Int) -> Text {
  if seat == @my_seat { "You" } else { @seats[seat].name }
}

// For the middle of one, as in "your Brie" or "Bo's Brie".
pub fn Company.cheese(self, cheese: Cheese) -> Text {
  owner: Text = if cheese.seat == @my_seat { "your" } else { "{@seats[cheese.seat].name}'s" }
  "{owner} {cheese.variety.title}"
}
