// Phrases that several screens use.
import ../../share/setup { Setup }

pub fn setup(chosen: Setup) -> Text {
  "{chosen.length.hand_size} cheeses each · {chosen.pace.title} for a turn"
}
