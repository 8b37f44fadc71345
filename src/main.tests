// Scenes run the real main on a simulated network, disk and clock.
import server/scenarios
import ./account { joined }  // so that stet eval has it
import ./dealing { FixedAges }
import ./order { Draw, FixedOrder, as_joined }

// Starts the server and runs a scene. Put any settings that the server needs here, as in "LIMIT=5".
fn play_on(server: concurrent fn() -> u8, files: [(Str, [u8])] = [], scene: fn()) {
  settings: [Str] = [
    "ADMIN_EMAIL=admin@example.com",
    "ADMIN_PASSWORD=a-password",
    "SMTP={scenarios.mail_relay_address("smtp")}",
    "MAIL_FROM=app@example.com",
    "SITE_URL=https://app.example",
  ]

  scenarios.run(server, settings: settings, files: files, scene)
}

// A scene in which every draw is left to chance.
pub fn play_by_chance(files: [(Str, [u8])] = [], scene: fn()) { play_on(main, files: files, scene) }

// Most scenes need to know whose turn it is, so here the players are always drawn as they joined.
pub fn play(scene: fn()) { play_drawn(as_joined, scene) }

pub fn play_drawn(draw: Draw, scene: fn()) { play_on(() => main_drawing(draw), scene) }

// The best ages are dealt from this list, starting with the hand of the player who goes first.
pub fn play_dealt(draw: Draw, best_ages: List<Int>, scene: fn()) {
  play_on(() => main_dealing(draw, best_ages), scene)
}

fn main_drawing(draw: Draw) -> u8 {
  with Random = FixedOrder { draw } { main() }
}

fn main_dealing(draw: Draw, best_ages: [Int]) -> u8 {
  with Random = FixedAges { left: best_ages } { main_drawing(draw) }
}
