// A cave as it's saved.
import calls
import server/store
import ../share/game { Game, max_players, spec_mover }
import ../share/player { Player }
import ../share/setup { Setup }

// The computer waits this long, so that people can follow one push before the next.
const thinking_time = 2s

// `away` has the seats of the people who have asked the computer to play for them.
pub data Play { game: Game, turn_began: Moment, away: List<Int> = [] }

// A rematch, with the invitation that it had when it was opened.
pub data NextCave { id: Text, invitation: Text }

// Until the game starts, `play` is none and `players` is in the order that they joined. From then
// on it's in the order of their turns.
pub data Cave {
  setup: Setup,
  host_id: Text,
  invitation: Text,
  players: List<Player>,
  play: Play? = none,
  rematch: NextCave? = none,
} where players.size <= max_players and (play?.game.players else players.size) == players.size

pub fn Cave.seat_of(self, person_id: Str) -> Int? {
  claim (result is none) == (not @players.has(:person(person_id)))
  claim if result is some(seat) { @players.get(seat) == :person(person_id) }

  @players.find(:person(person_id))
}

pub const already_started = "This cave's game has already started."

pub fn Cave.check_waiting(self) {
  if @play is not none { fail calls.invalid(already_started) }
}

pub fn Cave.started(self) -> Play {
  @play else fail calls.invalid("This cave's game hasn't started yet.")
}

pub fn Cave.game_count(self) -> Int { @setup.game_count(@players.size) }

pub fn Cave.is_finished(self) -> Bool { @play is some(play) and play.game.is_over() }

pub fn Cave.is_full(self) -> Bool { @players.size >= max_players }

// When the computer will play the current turn, if nobody has by then.
pub fn Cave.deadline(self) -> Moment? {
  claim result
    == if @play is some(play) and not play.game.is_over() {
      some(play.turn_began + spec_time_allowed(self, play))
    } else {
      none
    }

  play = try @play
  if play.game.is_over() { return none }
  seat = play.game.seat_to_move()
  is_automatic = @players[seat] is :computer(_) or play.away.has(seat)
  play.turn_began + if is_automatic { thinking_time } else { @setup.pace.limit }
}

pub fn Cave.is_due(self, now: Moment) -> Bool {
  claim result
    == (@play is some(play)
      and not play.game.is_over()
      and now >= play.turn_began + spec_time_allowed(self, play))

  @deadline() is some(deadline) and deadline <= now
}

// Someone who is there gets all the time that the host chose. This spells out each time, so that a
// slip in the table of paces is noticed too.
spec fn spec_time_allowed(cave: Cave, play: Play) -> Duration {
  seat = spec_mover(play.game)
  if cave.players[seat] is not :person(_) or play.away.has(seat) { return 2s }
  match cave.setup.pace {
    :live => 120s
    :daily => 24h
    :weekly => 24h * 7
  }
}

// `unfinished` is by the id of each person in the cave, and `finished` by that and when it ended.
pub data CaveIndexes {
  invitation: store.Index<Text>,
  unfinished: store.Index<Text>,
  finished: store.Index<(Text, Moment)>,
  due: store.Due,
}

pub CaveIndexes is store.Indexes<Text, Cave> {
  fn add_keys(edit self, _id: Text, cave: Cave) {
    claim every code: Text {
      @invitation.has(code) == ((old @invitation).has(code) or code == cave.invitation)
    }

    claim every id: Text {
      @unfinished.has(id)
        == ((old @unfinished).has(id) or (cave.players.has(:person(id)) and not cave.is_finished()))
    }

    @invitation.add_unique(cave.invitation)
    @due.add(cave.deadline())
    for player in cave.players {
      :person(id) = player else continue
      if cave.play is some(play) and play.game.is_over() {
        @finished.add((id, play.turn_began))
      } else {
        @unfinished.add(id)
      }
    }
  }
}
