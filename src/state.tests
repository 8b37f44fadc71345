// These tests break each rule in `State.rules` on purpose. The mutations never do, so nothing else
// would notice if a rule were weakened or removed.
import ../share/game { Game, push_next }
import ../share/player { Player }
import ../share/setup { Pace, Setup }
import ./cave { Ended, NextCave, Play, Ready, Removals }

const began = Moment.epoch()

// Returns the rule that this edit would break, or "" if there's none.
fn broken_by(
  user_id: Str,
  before: State,
  at: Moment = began,
  role: Int = 0,
  make_edit: fn(edit State),
) -> Text {
  var after = copy before, tx = saved_state.fake_tx(user_id, at, role)
  make_edit(edit after)
  saved_state.run_rules(before, after, edit tx)
  tx.broken_rule.map(rule => "{rule.text()}") else ""
}

const lobby = Cave {
  setup: Setup { name: "Friday", length: :quick, pace: :daily },
  host_id: "ann",
  invitation: "code",
  players: [:person("ann"), :person("bo")],
}

const match_setup = Setup { ..lobby.setup, format: :whole_match }

const anns_brie = key_of("1", 1, Cheese { seat: 0, variety: :brie })

// A State in which every cheese is best at 7, or at 8 in a match's second game.
fn holding(cave: Cave) -> State {
  var db = State {}
  db.caves.insert("1", cave)
  for number in 1..=cave.game_count() {
    for cheese in Game(2, 4).in_hand {
      db.best_ages.insert(
        key_of("1", number, cheese),
        Private(["ann", "bo"][cheese.seat], 6 + number),
      )
    }
  }

  db
}

fn broken_by_saving(user_id: Str, was: Cave, changed: Cave?, at: Moment = began) -> Text {
  broken_by(user_id, holding(was), at: at, db => {
    if changed is some(cave) { db.caves.put("1", cave) } else { db.caves.remove("1") }
  })
}

fn playing(game: Game, turn_began: Moment = began, away: List<Int> = []) -> Cave {
  Cave { ..lobby, play: Play { game, turn_began, away } }
}

// The game after some pushes onto the warm rack. The fourth is Bo's, and sells Ann's Brie.
fn pushed(times: Int, best_age: BestAge = 7, number: Int = 1) -> Game {
  var game = Game(2, 4, number: number)
  for _ in 0..times { push_next(edit game, :warm, best_age: best_age) }
  game
}

test "only staff can set someone else's name" {
  expect broken_by("ann", State {}, db => db.names.put("ann", "Ann")) == ""
  expect broken_by("bo", State {}, db => db.names.put("ann", "Ann")).contains("only staff")
  expect broken_by("bo", State {}, role: Role.staff.rank(), db => db.names.put("ann", "Ann")) == ""
}

test "a best age never changes" {
  expect broken_by("ann", holding(lobby), db => db.best_ages.put(anns_brie, Private("ann", 8)))
    .contains("never changes")
  expect broken_by("ann", holding(lobby), db => db.best_ages.remove(anns_brie))
    .contains("never changes")
}

test "a cheese can't be taken off a rack, aged or sold except by one push" {
  was = playing(pushed(3))
  expect broken_by_saving("bo", was, playing(pushed(4))) == ""

  var tampered = pushed(each(3, 4))
  match each("remove", "age", "swap") {
    "remove" => _ = tampered.warm.remove(1)
    "age" => tampered.warm[0].age += 1
    else => tampered.warm.swap(0, 2)
  }

  expect broken_by_saving("bo", was, playing(tampered)).contains("one legal push")
}

test "a game can't skip a turn, go back, start in the middle or be deleted" {
  for changed in [some(playing(pushed(3))), some(playing(pushed(0))), some(lobby), none] {
    expect broken_by_saving("ann", playing(pushed(1)), changed).contains("one legal push")
  }

  expect broken_by_saving("ann", lobby, playing(pushed(1))).contains("one legal push")
}

test "nobody else pushes for a player, and the computer only does when their time is up" {
  was = playing(pushed(0))
  expect broken_by_saving(each("bo", ""), was, playing(pushed(1))).contains("whose turn it is")

  var helped = pushed(1)
  helped.turns[0].is_automatic = true
  (early, due) = (began + 23h, began + 24h)
  expect broken_by_saving("", was, playing(helped, turn_began: early), at: early)
    .contains("whose turn it is")
  expect broken_by_saving("", was, playing(helped, turn_began: due), at: due) == ""
}

test "the computer can't take a turn even a millisecond early, at any pace" {
  (pace, limit) = each((Pace.live, 2m), (Pace.daily, 24h), (Pace.weekly, 168h))
  var helped = pushed(1)
  helped.turns[0].is_automatic = true
  cases: List<(List<Int>, Duration)> = [([], limit), ([1], limit), ([0], 2s)]
  for (away, allowed) in cases {
    was = Cave { ..playing(pushed(0), away: away), setup: Setup { ..lobby.setup, pace } }
    for at in [began + allowed - 1ms, began + allowed] {
      changed = Cave { ..was, play: Play { game: helped, turn_began: at, away } }
      broken = broken_by_saving("", was, changed, at: at)
      expect if at < began + allowed { broken.contains("whose turn it is") } else { broken == "" }
    }
  }
}

test "only a player can say that they're back" {
  (was, changed) = (playing(pushed(0), away: [0]), playing(pushed(0)))
  expect broken_by_saving("ann", was, changed) == ""
  expect broken_by_saving(each("bo", ""), was, changed).contains("they're back")
}

test "nobody can cut another player's time short" {
  was = playing(pushed(0))
  expect broken_by_saving("ann", was, playing(pushed(0), away: [0])) == ""
  expect broken_by_saving("bo", was, playing(pushed(0), away: [0])).contains("time short")
  expect broken_by_saving("bo", was, playing(pushed(0), turn_began: began - 1h))
    .contains("time short")
  expect broken_by_saving("ann", was, playing(pushed(1)), at: began + 1h).contains("time short")
}

test "each player is dealt a full hand, whose best ages are theirs" {
  expect broken_by_saving("ann", lobby, playing(Game(2, 4))) == ""
  expect broken_by_saving("ann", lobby, playing(Game(2, 3))).contains("full hand")

  var misdealt = holding(lobby)
  match each("missing", "a rival's") {
    "missing" => misdealt.best_ages.remove(anns_brie)
    else => misdealt.best_ages.put(anns_brie, Private("bo", 7))
  }

  expect broken_by("ann", misdealt, db => db.caves.put("1", playing(Game(2, 4))))
    .contains("are theirs")
}

test "a match is dealt a full hand for each of its games" {
  waiting = Cave { ..lobby, setup: match_setup }
  var dealt = holding(waiting)
  start = Cave { ..playing(Game(2, 4)), setup: match_setup }
  expect broken_by("ann", dealt, db => db.caves.put("1", start)) == ""

  in_last_game = key_of("1", 2, Cheese { seat: 1, variety: :comte })
  match each("missing", "a rival's") {
    "missing" => dealt.best_ages.remove(in_last_game)
    else => dealt.best_ages.put(in_last_game, Private("ann", 7))
  }

  expect broken_by("ann", dealt, db => db.caves.put("1", start)).contains("are theirs")
}

test "a sale is scored by the best age that was dealt" {
  expect broken_by_saving("bo", playing(pushed(3)), playing(pushed(4, best_age: 12)))
    .contains("that was dealt")
}

test "a game keeps its players and its settings" {
  was = playing(pushed(0))
  swapped = Cave { ..was, players: [:person("ann"), :person("cy")] }
  drawn_again = Cave { ..was, players: was.players.reversed() }
  hurried = Cave { ..was, setup: Setup { ..was.setup, pace: :live } }
  expect broken_by_saving("ann", was, each(swapped, drawn_again, hurried))
    .contains("keeps its players")
}

test "only the host starts or closes a cave, or changes someone else's seat" {
  for changed in [
    none,
    some(playing(pushed(0))),
    some(Cave { ..lobby, setup: Setup { ..lobby.setup, pace: :live } }),
    some(Cave { ..lobby, invitation: "another" }),
    some(Cave { ..lobby, players: lobby.players + [Player.computer(:pip)] }),
  ] {
    expect broken_by_saving("ann", lobby, changed) == ""
    expect broken_by_saving("bo", lobby, changed).contains("only the host")
  }

  expect broken_by_saving("bo", lobby, Cave { ..lobby, players: [:person("ann")] }) == ""
  expect broken_by_saving("bo", lobby, Cave { ..lobby, players: [:person("bo")] })
    .contains("only the host")
  expect broken_by_saving("bo", lobby, Cave { ..lobby, host_id: "bo" }).contains("only the host")
  expect broken_by("bo", State {}, db => db.caves.put("1", lobby)).contains("only the host")
}

fn seating(names: [Str]) -> Cave {
  Cave { ..lobby, players: names.map(name => Player.person(name)) }
}

test "a guest can't change the order of the other players" {
  (was, changed) = (seating(["ann", "bo", "cy", "di"]), seating(["ann", "bo", "di", "cy"]))
  expect broken_by_saving("bo", was, changed).contains("only the host")
}

test "a person takes their own seat, and nobody has two" {
  expect broken_by_saving("cy", lobby, seating(["ann", "bo", "cy"])) == ""
  expect broken_by_saving("ann", lobby, seating(["ann", "bo", "cy"])).contains("their own seat")
  expect broken_by_saving("bo", lobby, seating(["ann", "bo", "bo"])).contains("nobody has two")
  expect broken_by("ann", State {}, db => db.caves.put("1", seating(["ann"]))) == ""
  expect broken_by("ann", State {}, db => db.caves.put("1", lobby)).contains("their own seat")
}

const without_bo = Cave {
  ..seating(["ann"]),
  invitation: "new code",
  removals: Removals { since: "code", person_ids: ["bo"] },
}

test "a cave remembers whom its host removed, and from which invitation on" {
  expect broken_by_saving("ann", lobby, without_bo) == ""
  expect broken_by_saving("ann", lobby, seating(["ann"])).contains("whom its host removed")
  for removals in [Removals { since: "code" }, Removals { since: "new code", person_ids: ["bo"] }] {
    expect broken_by_saving("ann", without_bo, Cave { ..without_bo, removals })
      .contains("whom its host removed")
  }
}

test "the host keeps the first seat" {
  expect broken_by_saving("ann", lobby, without_bo) == ""
  expect broken_by_saving("ann", lobby, seating(["bo"])).contains("first seat")
  expect broken_by_saving("bo", lobby, seating(["bo", "ann"])).contains("first seat")
  expect broken_by_saving("ann", lobby, seating(["bo", "ann"])).contains("first seat")
}

test "a game starts with the players who were waiting, in any order" {
  expect broken_by_starting(["ann", "bo"]) == "" and broken_by_starting(["bo", "ann"]) == ""
  expect broken_by_starting(["ann", "pip"]).contains("who were waiting")
  expect broken_by_starting(["pip", "bo"]).contains("who were waiting")
  expect broken_by_starting(["bo", "bo"]).contains("who were waiting")
  expect broken_by_starting(["bo", "pip", "ann"]).contains("who were waiting")
}

// Ann and Bo are waiting, and Ann starts a game with these players.
fn broken_by_starting(names: [Str]) -> Text {
  players = names.map(name => if name == "pip" { Player.computer(:pip) } else { :person(name) })
  game = Game(players.size, 4)
  var waiting = State {}
  waiting.caves.insert("1", lobby)
  broken_by("ann", waiting, db => {
    db.caves.put("1", Cave { ..lobby, players, play: Play { game, turn_began: began } })
    for cheese in game.in_hand {
      db.best_ages.insert(key_of("1", 1, cheese), Private(players[cheese.seat].owner_id(), 7))
    }
  })
}

test "a rematch isn't replaced or forgotten until it has started or closed" {
  over = Cave { ..playing(pushed(11)), rematch: NextCave { id: "2", invitation: "first" } }
  other: NextCave? = each(none, some(NextCave { id: "3", invitation: "third" }))
  var db = holding(over)
  expect broken_by("bo", db, it => it.caves.put("1", Cave { ..over, rematch: other })) == ""

  db.caves.put("2", Cave { ..lobby, invitation: each("first", "second") })
  expect broken_by("bo", db, it => it.caves.put("1", Cave { ..over, rematch: other }))
    .contains("while it's waiting")

  db.caves.put("2", Cave { ..playing(pushed(0)), invitation: "first" })
  expect broken_by("bo", db, it => it.caves.put("1", Cave { ..over, rematch: other })) == ""
}

test "nobody opens a cave after 500 games in a day, and only their own from that day count" {
  var db = State {}
  ended = playing(pushed(11))
  expect ended.is_finished()
  for number in 0..500 {
    db.caves.insert("{number}", Cave { ..ended, invitation: "{number}" })
    if number == 498 { expect broken_by_opening("ann", db, began) == "" }
  }

  expect broken_by_opening(each("ann", "bo"), db, began + 24h - 1ms).contains("500 games")
  expect broken_by_opening("ann", db, began + 24h) == ""
  expect broken_by_opening(each("al", "cy"), db, began) == ""
}

test "each game of a match counts towards the 500 once it has ended, and none is held up by them" {
  var db = holding(in_match(first_break()))
  over = Play { ..second_game([]), game: pushed(11, number: 2) }
  for number in 0..249 {
    db.caves.insert("m{number}", Cave { ..in_match(over), invitation: "m{number}" })
  }

  db.caves.insert("unplayed", Cave { ..playing(pushed(10)), invitation: "unplayed" })
  expect broken_by_opening("ann", db, began) == ""

  db.caves.insert("playing", Cave { ..in_match(second_game([])), invitation: "playing" })
  expect broken_by_opening("ann", db, began + 24h - 1ms).contains("500 games")
  expect broken_by_opening("ann", db, began + 24h) == ""

  db.caves.put("1", in_match(first_break(ready: [1])))
  expect broken_by("ann", db, it => it.caves.put("1", in_match(second_game([1, 0])))) == ""
}

fn broken_by_opening(host_id: Str, before: State, at: Moment) -> Text {
  opened = Cave { ..seating([host_id]), host_id }
  broken_by(host_id, before, at: at, db => db.caves.insert("new", opened))
}

// ## Matches

fn in_match(play: Play) -> Cave { Cave { ..lobby, setup: match_setup, play } }

fn presses(seats: [Int], after_game: Int = 1) -> List<Ready> {
  seats.map(seat => Ready { after_game, seat })
}

fn first_break(ready: [Int] = [], away: List<Int> = []) -> Play {
  Play { game: pushed(11), turn_began: began, away, ready: presses(ready) }
}

// The second game, just as it begins after a break in which these seats pressed Ready.
fn second_game(ready: [Int], away: List<Int> = [], at: Moment = began) -> Play {
  earlier = [Ended { game: pushed(11), at: began }]
  Play { game: Game(2, 4, number: 2), turn_began: at, away, earlier, ready: presses(ready) }
}

fn broken_in_match(user_id: Str, was: Play, changed: Play, at: Moment = began) -> Text {
  broken_by_saving(user_id, in_match(was), in_match(changed), at: at)
}

test "a game doesn't start early while someone is neither ready nor away" {
  was = first_break(ready: [0])
  expect broken_in_match("bo", was, second_game([0, 1])) == ""
  expect broken_in_match("bo", was, second_game([0], away: [1])) == ""
  expect broken_in_match(each("ann", "bo", ""), was, second_game([0])).contains("a break ends")

  (early, due) = (began + 24h - 1ms, began + 24h)
  expect broken_in_match("", was, second_game([0], at: early), at: early).contains("a break ends")
  expect broken_in_match("", was, second_game([0], at: due), at: due) == ""
  expect broken_in_match("", was, second_game([0]), at: due).contains("time short")
}

test "a break doesn't go on once everyone is ready or away" {
  changed = each(first_break(ready: [0, 1]), first_break(ready: [0], away: [1]))
  expect broken_in_match("bo", first_break(ready: [0]), changed).contains("a break ends")
}

test "only a player says that they're ready, during that break, and can't take it back" {
  (nobody, ann) = (first_break(), first_break(ready: [0]))
  expect broken_in_match("ann", nobody, ann) == ""

  unfinished = Play { game: pushed(3), turn_began: began }
  for (user_id, was, changed) in [
    ("bo", nobody, ann),
    ("ann", ann, nobody),
    ("ann", nobody, Play { ..nobody, ready: presses([0], after_game: 2) }),
    ("ann", unfinished, Play { ..unfinished, ready: presses([0]) }),
  ] {
    expect broken_in_match(user_id, was, changed).contains("they're ready")
  }
}

test "a match's next game is a new one, after the last is over, and a single game has none" {
  (was, next) = (first_break(away: [0, 1]), second_game([], away: [0, 1]))
  expect broken_in_match("", was, next) == ""
  expect broken_by_saving("", playing(pushed(11), away: [0, 1]), Cave { ..lobby, play: next })
    .contains("each of its games once")

  cut_short = Play { ..next, earlier: [Ended { game: pushed(3), at: began }] }
  for (before, after) in [
    (Play { ..was, game: pushed(3) }, cut_short),
    (was, Play { ..next, game: pushed(1, number: 2) }),
    (was, Play { ..next, game: Game(2, 3, number: 2) }),
    (was, Play { ..next, game: Game(2, 4, number: 3), earlier: next.earlier + next.earlier }),
    (was, Play { ..next, earlier: [Ended { game: pushed(11), at: began - 1h }] }),
    (next, Play { ..next, earlier: [Ended { game: pushed(11, best_age: 3), at: began }] }),
  ] {
    expect broken_in_match("", before, after).contains("each of its games once")
  }

  expect broken_in_match("", next, was).contains("one legal push")
  expect broken_by_saving("ann", Cave { ..lobby, setup: match_setup }, in_match(second_game([])))
    .contains("one legal push")
}

test "a sale is scored by its own game's best age" {
  was = Play { ..second_game([]), game: pushed(3, number: 2) }
  (right, wrong) = (pushed(4, best_age: 8, number: 2), pushed(4, best_age: 7, number: 2))
  expect broken_in_match("ann", was, Play { ..was, game: right }) == ""
  expect broken_in_match("ann", was, Play { ..was, game: wrong }).contains("that was dealt")
}
