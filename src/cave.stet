// A cave as it's saved.
import calls
import server/store
import ../share/game { Game, max_players }
import ../share/player { Player }
import ../share/setup { Setup }

pub data Play { game: Game, turn_began: Moment }

// `players` is in the order of their turns, and `play` is none until the game starts.
pub data Cave {
  setup: Setup,
  host_id: Text,
  invitation: Text,
  players: List<Player>,
  play: Play? = none,
} where players.size <= max_players and (play?.game.players else players.size) == players.size

pub fn Cave.seat_of(self, person_id: Str) -> Int? {
  claim (result is none) == (not @players.has(:person(person_id)))
  claim if result is some(seat) { @players.get(seat) == :person(person_id) }

  @players.find(:person(person_id))
}

pub const already_started = "This cave's game has already started."

pub fn Cave.check_waiting(self) {
  if @play is not none { fail calls.invalid(already_started) }
}

pub fn Cave.started(self) -> Play {
  @play else fail calls.invalid("This cave's game hasn't started yet.")
}

pub fn Cave.is_full(self) -> Bool { @players.size >= max_players }

// `unfinished` is by the id of each person in the cave.
pub data CaveIndexes { invitation: store.Index<Text>, unfinished: store.Index<Text> }

pub CaveIndexes is store.Indexes<Text, Cave> {
  fn add_keys(edit self, _id: Text, cave: Cave) {
    @invitation.add_unique(cave.invitation)
    for player in cave.players {
      if player is :person(id) { @unfinished.add(id) }
    }
  }
}
