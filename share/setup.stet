// What a host chooses when they open a cave.
import ./game { HandSize }

// A form shows the message that follows `where`.
pub type CaveName = Text
  where not it.is_blank() and it.char_count() <= 40, "Enter a name of up to 40 characters."

pub table Length | title: Str | hand_size: HandSize {
  quick          | "Quick"    | 4
  classic        | "Classic"  | 6
  long           | "Long"     | 8
}

// How long a player has for a turn, before the computer plays it for them.
pub table Pace | title: Str  | limit: Duration {
  live         | "2 minutes" | 2m
  daily        | "1 day"     | 24h
  weekly       | "1 week"    | 168h
}

pub table Format | noun: Str | title: Str {
  one_game       | "game"    | "One game"
  whole_match    | "match"   | "A match: everyone goes first once"
}

pub data Setup { name: CaveName, length: Length, pace: Pace, format: Format = :one_game }

pub fn Setup.is_match(self) -> Bool { @format is :whole_match }

pub fn Setup.game_count(self, players: Int) -> Int {
  claim result == if @format is :one_game { 1 } else { players }

  if @is_match() { players } else { 1 }
}
