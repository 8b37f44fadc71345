// How a saved cave may change. `State.rules` asks each of these, in this order, about every cave
// that a change touches. `was` is the cave before the change, and none if it's being added.
// `changed` is the cave afterwards, and none if it's being removed.
import server/private_rows { Private }
import ../share/cheese { Cheese }
import ../share/game { Game, GameNumber, Turn }
import ../share/player { Player }
import ./cave { Cave, Ended, Play, Ready, Removals }
import ./state { State }

// ## Turns

pub fn only_moves_by_pushing(was: Cave?, changed: Cave?) -> Bool {
  match (was?.play?.game, changed?.play?.game) {
    (none, none) => true
    (none, some(first)) => first == Game(first.players, first.hand_size)
    (some(_), none) => false
    (some(before), some(_)) =>
      same_game(was, changed) is some(after) and (after == before or is_one_push(before, after))
  }
}

fn is_one_push(before: Game, after: Game) -> Bool {
  turn = after.turns.last() else return false
  if before.foul(turn.move) is not none { return false }
  if before.at_the_edge(turn.move.rack)?.load is some(:cheese(_)) and turn.sale is none {
    return false
  }

  var expected = copy before
  expected.push(turn.move, turn.sale?.best_age, is_automatic: turn.is_automatic)
  after == expected
}

pub fn is_played_by_mover(was: Cave?, changed: Cave?, user_id: Str, now: Moment) -> Bool {
  (some(cave), some(turn)) = (was, new_turn(was, changed)) else return true
  if turn.is_automatic {
    cave.is_due(now) and may_be_played_for(cave, turn.seat, now)
  } else {
    cave.players.get(turn.seat) == :person(user_id)
  }
}

// The computer goes by `Cave.is_due`, so this doesn't, or one slip there would change them both.
fn may_be_played_for(cave: Cave, seat: Int, now: Moment) -> Bool {
  play = cave.play else return false
  cave.players.get(seat) is some(:computer(_))
    or play.away.has(seat)
    or now >= play.turn_began + cave.setup.pace.limit
}

// Otherwise one player could have the computer take another's turn, or stop it from playing theirs.
pub fn leaves_time_to_move(was: Cave?, changed: Cave?, user_id: Str, now: Moment) -> Bool {
  (some(cave), some(after)) = (was, changed?.play) else return true
  before = cave.play else return after.turn_began == now and after.away.is_empty()
  turn_began = if new_turn(was, changed) is none and not begins_next_game(was, changed) {
    before.turn_began
  } else {
    now
  }

  me = Player.person(user_id)
  after.turn_began == turn_began
    and after.away.all(seat => before.away.has(seat) or cave.players.get(seat) == me)
    and before.away.all(seat => after.away.has(seat) or cave.players.get(seat) == me)
}

// ## Matches

// No game is skipped, added, begun again or forgotten, and each begins with empty racks.
pub fn goes_game_by_game(was: Cave?, changed: Cave?, now: Moment) -> Bool {
  cave = was else return true
  before = cave.play else return true
  after = changed?.play else return true
  if not begins_next_game(was, changed) { return after.earlier == before.earlier }

  last = same_game(was, changed) else return false
  at = if new_turn(was, changed) is none { before.turn_began } else { now }
  last.is_over()
    and after.game.number == last.number + 1
    and after.game.number <= cave.game_count()
    and after.game == Game(last.players, last.hand_size, number: after.game.number)
    and after.earlier == before.earlier + [Ended { game: last, at }]
}

// The server goes by `Cave.awaited` and `Cave.is_due`, so this uses neither.
pub fn ends_break_on_time(was: Cave?, changed: Cave?, now: Moment) -> Bool {
  cave = changed else return true
  before = was?.play else return true
  after = cave.play else return true
  is_time_up = before.game.is_over() and now >= before.turn_began + cave.setup.pace.limit
  may_go_on = is_time_up or is_everyone_set(cave.players, after, before.game.number)
  if begins_next_game(was, changed) { may_go_on } else { not (cave.is_in_break() and may_go_on) }
}

fn is_everyone_set(players: [Player], play: Play, after_game: GameNumber) -> Bool {
  claim result == every seat, player in players {
    player is :computer(_) or play.away.has(seat) or play.ready.has(Ready { after_game, seat })
  }

  for seat, player in players {
    is_set = play.away.has(seat) or play.ready.has(Ready { after_game, seat })
    if player is :person(_) and not is_set { return false }
  }

  true
}

pub fn is_ready_by_choice(was: Cave?, changed: Cave?, user_id: Str) -> Bool {
  after = changed?.play else return true
  cave = was else return after.ready.is_empty()
  before = cave.play else return after.ready.is_empty()
  after.ready == before.ready
    or (cave.is_in_break()
      and cave.seat_of(user_id) is some(seat)
      and after.ready == before.ready + [Ready { after_game: before.game.number, seat }])
}

// ## Best ages

// The proofs about secrets go by each row's owner, so that has to be the cheese's player.
pub fn deals_to_its_players(db: State, id: Str, was: Cave?, changed: Cave?) -> Bool {
  (none, some(cave), some(play)) = (was?.play, changed, changed?.play) else return true
  play.game.hand_size == cave.setup.length.hand_size and play.game.in_hand.all(cheese => {
    cave.players.get(cheese.seat) is some(player)
      and owns_in_every_game(db, id, cave.game_count(), player, cheese)
  })
}

fn owns_in_every_game(db: State, id: Str, games: Int, player: Player, cheese: Cheese) -> Bool {
  claim result == every number in 1..=games {
    db.owner_of(state.key_of(id, number, cheese)) == player.owner_id()
  }

  for number in 1..=games {
    if db.owner_of(state.key_of(id, number, cheese)) != player.owner_id() { return false }
  }

  true
}

// Two private rows can be compared without looking inside either.
pub fn sells_as_dealt(db: State, id: Str, was: Cave?, changed: Cave?) -> Bool {
  (some(number), some(sale)) =
    (was?.play?.game.number, new_turn(was, changed)?.sale) else return true
  key = state.key_of(id, number, sale.cheese)
  db.owner_of(key) is some(owner) and db.has_best_age(key, Private(owner, sale.best_age))
}

// ## Seats

pub fn starts_with_its_players(was: Cave?, changed: Cave?) -> Bool {
  (some(before), some(after)) = (was, changed) else return true
  not is_start(was, changed)
    or (after.players.size == before.players.size
      and before.players.all(player => after.players.has(player)))
}

pub fn keeps_its_players(was: Cave?, changed: Cave?) -> Bool {
  was?.play is none or (changed?.players == was?.players and changed?.setup == was?.setup)
}

pub fn respects_host(was: Cave?, changed: Cave?, user_id: Str) -> Bool {
  before = was else return changed?.host_id == user_id
  after = changed else return before.host_id == user_id
  if after.host_id != before.host_id { return false }
  if before.host_id == user_id { return true }

  me = Player.person(user_id)
  (before.play is none) == (after.play is none)
    and after.setup == before.setup
    and after.invitation == before.invitation
    and after.players.filter(player => player != me)
      == before.players.filter(player => player != me)
}

// A second seat would give someone two turns in a round, and two hands of secrets.
pub fn seats_fairly(was: Cave?, changed: Cave?, user_id: Str) -> Bool {
  after = changed else return true
  before = was?.players else List<Player>()
  after.players.all(player => {
    had = before.count(it => it == player)
    allowed = if player == :person(user_id) { max(had, 1) } else { had }
    player is :computer(_) or after.players.count(it => it == player) <= allowed
  })
}

pub fn keeps_host_first(was: Cave?, changed: Cave?) -> Bool {
  has_host_first(changed) or not has_host_first(was) or is_start(was, changed)
}

fn has_host_first(saved: Cave?) -> Bool {
  cave = saved else return true
  cave.players.first() == :person(cave.host_id)
}

// ## Rematches

// Otherwise someone who was removed from a rematch could get back in by asking for it.
pub fn remembers_removals(was: Cave?, changed: Cave?, user_id: Str) -> Bool {
  (some(before), some(after)) = (was, changed) else return true
  (old_list, list) = (removals_of(before), removals_of(after))
  (after.removals == before.removals or list.since == old_list.since)
    and old_list.person_ids.all(id => list.person_ids.has(id))
    and before.players.all(player => match player {
      :person(id) => id == user_id or after.players.has(player) or list.person_ids.has(id)
      :computer(_) => true
    })
}

// The server goes by `Cave.bar` and `Cave.bars`, so this uses neither.
fn removals_of(cave: Cave) -> Removals { cave.removals else Removals { since: cave.invitation } }

// Otherwise one player could draw the others away from it.
pub fn keeps_waiting_rematch(db: State, was: Cave?, changed: Cave?) -> Bool {
  (some(next), some(cave)) = (was?.rematch, changed) else return true
  rematch = db.caves.get(next.id) else return true
  rematch.play is not none or cave.rematch == next
}

// ## A day's games

// A finished game is kept for good, so one person mustn't be able to add them without end.
pub const max_games_a_day = 500

pub fn opens_within_limit(db: State, was: Cave?, changed: Cave?, now: Moment) -> Bool {
  (none, some(opened)) = (was, changed) else return true
  not has_played_enough(db, opened.host_id, now)
}

pub fn has_played_enough(db: State, person_id: Str, now: Moment) -> Bool {
  today = db.caves.all_by(it => it.played).under(person_id).after((person_id, now - 24h))
  today.count() >= max_games_a_day
}

// ## What a change has done

fn is_start(was: Cave?, changed: Cave?) -> Bool {
  was is some(waiting) and waiting.play is none and changed?.play is not none
}

fn begins_next_game(was: Cave?, changed: Cave?) -> Bool {
  was?.play is some(before)
    and changed?.play is some(after)
    and after.game.number != before.game.number
}

// The game that was being played, as a change has left it. The next may have begun in that change.
fn same_game(was: Cave?, changed: Cave?) -> Game? {
  changed?.play?.numbered(try was?.play?.game.number)
}

// The turn that a change has played, if any.
fn new_turn(was: Cave?, changed: Cave?) -> Turn? {
  (before, after) = (try was?.play?.game, try same_game(was, changed))
  if after.turns.size == before.turns.size { none } else { after.turns.last() }
}
