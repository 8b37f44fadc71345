// A cave as it's saved.
import calls
import server/store
import ../share/game { Game, GameNumber, max_players, spec_mover }
import ../share/player { Player }
import ../share/setup { Setup }
import ../share/tally { Tally }

// The computer waits this long, so that people can follow one push before the next.
const thinking_time = 2s

// A game that's over, with the time of its last sale.
pub data Ended { game: Game, at: Moment }

// A press of Ready, which only counts for the break that follows this game.
pub data Ready { after_game: GameNumber, seat: Int }

// `game` is the latest to have started, and once that's over, `turn_began` is the time of its last
// sale. `away` has the seats of the people who have asked the computer to play for them.
pub data Play {
  game: Game,
  turn_began: Moment,
  away: List<Int> = [],
  earlier: List<Ended> = [],
  ready: List<Ready> = [],
} where game.number == earlier.size + 1

pub fn Play.numbered(self, number: Int) -> Game? {
  if number == @game.number { @game } else { @earlier.get(number - 1)?.game }
}

// The games that are over, from the first.
pub fn Play.ended(self) -> List<Ended> {
  if @game.is_over() { @earlier + [Ended { game: @game, at: @turn_began }] } else { @earlier }
}

pub fn Play.tally(self) -> Tally {
  claim result.players == @game.players and result.games.size == @game.number
  claim every index, game in result.games { @numbered(index + 1) == game }

  Tally { players: @game.players, games: @earlier.map(ended => ended.game) + [@game] }
}

// A rematch, with the invitation that it had when it was opened, for `Cave.bars_unlisted`.
pub data NextCave { id: Text, invitation: Text }

// The people whom the host has removed, and the invitation that the cave had when the list began.
pub data Removals { since: Text, person_ids: List<Text> = [] }

// Until the game starts, `play` is none and `players` is in the order that they joined. From then
// on it's in the order of their turns in the first game.
pub data Cave {
  setup: Setup,
  host_id: Text,
  invitation: Text,
  players: List<Player>,
  play: Play? = none,
  rematch: NextCave? = none,
  removals: Removals? = none,
} where players.size <= max_players and (play?.game.players else players.size) == players.size

pub fn Cave.seat_of(self, person_id: Str) -> Int? {
  claim (result is none) == (not @players.has(:person(person_id)))
  claim if result is some(seat) { @players.get(seat) == :person(person_id) }

  @players.find(:person(person_id))
}

pub const already_started = "This cave's game has already started."

pub fn Cave.check_waiting(self) {
  if @play is not none { fail calls.invalid(already_started) }
}

pub fn Cave.started(self) -> Play {
  @play else fail calls.invalid("This cave's game hasn't started yet.")
}

pub fn Cave.game_count(self) -> Int { @setup.game_count(@players.size) }

pub fn Cave.is_finished(self) -> Bool {
  @play is some(play) and play.game.is_over() and play.game.number >= @game_count()
}

pub fn Cave.is_in_break(self) -> Bool {
  @play is some(play) and play.game.is_over() and play.game.number < @game_count()
}

// The seats of the people whom a break is waiting for.
pub fn Cave.awaited(self) -> List<Int> {
  claim every seat: Int {
    result.has(seat) == (@is_in_break() and spec_is_awaited(self, seat))
  }

  play = @play else return []
  if not @is_in_break() { return [] }
  List.filled_by(@players.size, seat => seat).filter(seat => {
    @players[seat] is :person(_)
      and not play.away.has(seat)
      and not play.ready.has(Ready { after_game: play.game.number, seat })
  })
}

spec fn spec_is_awaited(cave: Cave, seat: Int) -> Bool {
  cave.play is some(play)
    and cave.players.get(seat) is some(:person(_))
    and play.away.all(other => other != seat)
    and play.ready.all(press => press.seat != seat or press.after_game != play.game.number)
}

// The cave with this play, and with its next game begun if there's nothing left to wait for.
pub fn Cave.going_on(self, play: Play, now: Moment) -> Cave {
  spec is_all_set = every seat, player in @players {
    player is :computer(_)
      or play.away.has(seat)
      or play.ready.has(Ready { after_game: play.game.number, seat })
  }

  spec begins = play.game.is_over()
    and play.game.number < @game_count()
    and (is_all_set or now >= play.turn_began + @setup.pace.limit)
  claim if begins {
    result.play is some(next)
      and next.game.number == play.game.number + 1
      and not next.game.is_over()
  } else {
    result.play == play
  }

  // The game that was being played is kept as it is.
  claim result.play?.numbered(play.game.number) == play.game
  claim result == Cave { ..self, play: result.play }
  claim result.play is some(next) and next.away == play.away and next.ready == play.ready

  cave = Cave { ..self, play }
  if not cave.is_in_break() or not (cave.awaited().is_empty() or cave.is_due(now)) { return cave }

  last = play.game
  next = Play {
    ..play,
    game: Game(last.players, last.hand_size, number: last.number + 1),
    turn_began: now,
    earlier: play.earlier + [Ended { game: last, at: play.turn_began }],
  }

  Cave { ..self, play: next }
}

pub fn Cave.is_full(self) -> Bool { @players.size >= max_players }

// When the computer will play the current turn, or a break will end, if nobody has acted by then.
pub fn Cave.deadline(self) -> Moment? {
  claim result
    == if @play is some(play) and not @is_finished() {
      some(play.turn_began + spec_time_allowed(self, play))
    } else {
      none
    }

  play = try @play
  if @is_finished() { return none }
  if @is_in_break() { return play.turn_began + @setup.pace.limit }
  seat = play.game.seat_to_move()
  is_automatic = @players[seat] is :computer(_) or play.away.has(seat)
  play.turn_began + if is_automatic { thinking_time } else { @setup.pace.limit }
}

pub fn Cave.is_due(self, now: Moment) -> Bool {
  claim result
    == (@play is some(play)
      and not @is_finished()
      and now >= play.turn_began + spec_time_allowed(self, play))

  @deadline() is some(deadline) and deadline <= now
}

// Someone who is there gets all the time that the host chose. This spells out each time, so that a
// slip in the table of paces is noticed too.
spec fn spec_time_allowed(cave: Cave, play: Play) -> Duration {
  seat = spec_mover(play.game)
  is_automatic = cave.players[seat] is not :person(_) or play.away.has(seat)
  if is_automatic and not play.game.is_over() { return 2s }
  match cave.setup.pace {
    :live => 120s
    :daily => 24h
    :weekly => 24h * 7
  }
}

// ## Keeping out whoever was removed
// They could come back by the old invitation, so it's replaced. A rematch needs no invitation, so
// they're also listed, and `access.check_may_join_rematch` asks the two questions below.

// Call this for each removal of a person. `person_id` is none if there's nobody to list.
pub fn Cave.bar(edit self, person_id: Text?, new_invitation: Str) {
  var list = @removals else Removals { since: @invitation }
  if person_id is some(id) and not list.person_ids.has(id) { list.person_ids.push(id) }
  @removals = list
  @invitation = new_invitation
}

pub fn Cave.bars(self, person_id: Str) -> Bool { @removals?.person_ids.has(person_id) == true }

// This is only ever true of old data. Earlier releases kept no list, but did replace the
// invitation. So if that changed before the list began, someone was removed, and nobody knows who.
pub fn Cave.bars_unlisted(self, first_invitation: Str) -> Bool {
  (@removals?.since else @invitation) != first_invitation
}

// ## Indexes

// `unfinished` is by the id of each person in the cave, and `finished` by that and when it ended.
// `played` is like `finished`, but has each game of a match, with its number.
pub data CaveIndexes {
  invitation: store.Index<Text>,
  unfinished: store.Index<Text>,
  finished: store.Index<(Text, Moment)>,
  played: store.Index<(Text, Moment, Int)>,
  due: store.Due,
}

pub CaveIndexes is store.Indexes<Text, Cave> {
  fn add_keys(edit self, _id: Text, cave: Cave) {
    claim every code: Text {
      @invitation.has(code) == ((old @invitation).has(code) or code == cave.invitation)
    }

    claim every id: Text {
      @unfinished.has(id)
        == ((old @unfinished).has(id) or (cave.players.has(:person(id)) and not cave.is_finished()))
    }

    claim if cave.deadline() is some(deadline) { @due.index.has(deadline) }

    @invitation.add_unique(cave.invitation)
    @due.add(cave.deadline())
    games = cave.play?.ended() else []
    for player in cave.players {
      :person(id) = player else continue
      if cave.play is some(play) and cave.is_finished() {
        @finished.add((id, play.turn_began))
      } else {
        @unfinished.add(id)
      }

      for ended in games { @played.add((id, ended.at, ended.game.number)) }
    }
  }
}
