// Going from game to game in a match.
import tasks
import server/scenarios { TestClient, kill, start, wait }
import ../share/cheese { Cheese }
import ../share/game { GameNumber, Move }
import ../share/setup { Setup }
import ./account { joined, signed_in }
import ./caves
import ./dealing { started, starting, table_of, two_deals, usual_deal }
import ./finishing { finish_by_pushing }
import ./lobby { code_of, friday, gathered, names_in }
import ./main { play, play_dealt, play_drawn }
import ./order { guest_first, nibbles_ann_pip }
import ./people { invited }
import ./stand_in
import ./turns { best_ages_of }

with scenarios

pub const live_match = Setup { ..friday, pace: :live, format: :whole_match }

// Returns the id of a match that's in its first break. The first of the players is its host.
pub fn in_first_break(players: [TestClient]) -> Text {
  id = started(players[0], players[1..], setup: live_match)
  finish_by_pushing(players, id)
  id
}

pub fn all_ready(players: [TestClient], id: Str) {
  number = number_of(players[0], id)
  for player in players { player.send(Server.breaks.ready(id, number)) }
}

pub fn number_of(player: TestClient, id: Str) -> Int { table_of(player, id).game.number }

// Whether the player whose turn it is has had their two minutes for less than a second.
fn has_just_begun(player: TestClient, id: Str) -> Bool {
  table_of(player, id).deadline is some(deadline) and 119s < deadline - Clock.now() <= 120s
}

test "the next game starts as soon as the last person is ready or goes away" {
  play(() => {
    (ann, bo) = (joined("ann"), joined("bo"))
    id = in_first_break([copy ann, copy bo])
    expect table_of(ann, id).awaited == [0, 1]
    wait(10s)
    for _ in 0..2 { ann.send(Server.breaks.ready(id, 1)) }
    wait(20s)
    expect number_of(ann, id) == 1 and table_of(ann, id).awaited == [1]

    if each(true, false) {
      bo.send(Server.breaks.ready(id, 1))
      expect has_just_begun(ann, id)
    } else {
      bo.send(Server.stand_in.set_away(id, true))
    }

    game = table_of(ann, id).game
    expect game.number == 2 and game.seat_to_move() == 1 and game.in_hand.size == 8
    expect game.turns.is_empty() and game.warm.is_empty()
  })
}

test "otherwise it starts one turn's time after the last sale, and its first player has a full turn" {
  play(() => {
    (ann, bo) = (joined("ann"), joined("bo"))
    id = in_first_break([copy ann, copy bo])
    wait(10s)
    ann.send(Server.breaks.ready(id, 1))
    wait(109s)
    expect number_of(ann, id) == 1
    wait(1.5s)
    expect number_of(ann, id) == 2 and has_just_begun(ann, id)
    wait(118s)
    expect table_of(ann, id).game.turns.is_empty()
    wait(3s)
    expect table_of(ann, id).game.turns.size == 1
  })
}

test "after an outage it starts when the server is back, and its first player has a full turn" {
  play(() => {
    (ann, bo) = (joined("ann"), joined("bo"))
    id = in_first_break([copy ann, copy bo])
    wait(1m)
    kill()
    wait(179m)
    start([])
    wait(0.5s)
    expect number_of(ann, id) == 2 and has_just_begun(ann, id)
    expect table_of(ann, id).game.turns.is_empty()
  })
}

test "someone who comes back during a break is waited for, unless they've pressed Ready" {
  play(() => {
    players = ["ann", "bo", "cy"].map(name => joined(name))
    id = in_first_break(players)
    players[0].send(Server.breaks.ready(id, 1))
    for player in players[..2] { player.send(Server.stand_in.set_away(id, true)) }
    wait(10s)
    expect table_of(players[2], id).awaited == [2]
    expect players[2].send(Server.caves.one(id)).seats.map(it => it.is_away) == [true, true, false]

    for player in players[..2] { player.send(Server.stand_in.set_away(id, false)) }
    players[2].send(Server.breaks.ready(id, 1))
    expect number_of(players[2], id) == 1 and table_of(players[2], id).awaited == [1]
  })
}

test "a match that everyone has left plays itself out, with no wait and no extra game" {
  play_drawn(nibbles_ann_pip, () => {
    ann = joined("ann")
    id = gathered(ann, [], setup: Setup { ..live_match, pace: :weekly })
    for _ in 0..2 { ann.send(Server.lobby.add_computer(id)) }
    ann.send(starting(ann, id))
    ann.send(Server.stand_in.set_away(id, true))
    for _ in 0..200 {
      wait(1s)
      table = table_of(ann, id)
      expect not table.game.is_over() or table.game.number == 3
    }

    wait(200h)
    (table, names) = (table_of(ann, id), names_in(ann, id))
    expect table.game.is_over() and table.deadline is none
    expect (table.earlier + [table.game]).map(game => game.turns[..3].map(it => names[it.seat]))
      == [["Nibbles", "ann", "Pip"], ["ann", "Pip", "Nibbles"], ["Pip", "Nibbles", "ann"]]
    expect ann.send(Server.breaks.ready(id, 3)) fails e and e.kind is :invalid
  })
}

test "a Ready that's sent again deals nothing again, and doesn't count for the next break" {
  play(() => {
    players = ["ann", "bo", "cy"].map(name => joined(name))
    (id, cy) = (in_first_break(players), players[2])
    all_ready(players[..2], id)
    (same_call, call) = (cy.with_header("idempotency-key", "k1"), Server.breaks.ready(id, 1))
    same_call.send(call)
    first_saved = players.map(player => table_of(player, id))
    kill()
    start([])
    same_call.send(call)
    expect first_saved[0].game.number == 2
    expect players.map(player => table_of(player, id)) == first_saved
    expect cy.send(Server.breaks.ready(id, 2)) fails e and e.kind is :invalid

    finish_by_pushing(players, id)
    all_ready(players[..2], id)
    same_call.send(call)
    expect cy.send(call) fails e and e.message == "That break is over, or hasn't begun."
    expect number_of(cy, id) == 2 and table_of(cy, id).awaited == [2]
  })
}

test "people who press Ready and go away at once start the next game once" {
  play(() => {
    simulate(only: [], () => {
      players = ["ann", "bo", "cy"].map(name => joined(name))
      id = in_first_break(players)
      calls = [
        Server.breaks.ready(id, 1),
        Server.stand_in.set_away(id, true),
        Server.breaks.ready(id, 1),
      ]
      replies = tasks.map_index(3, i => players[i].post_call(calls[i]))
      expect replies.all(reply => reply.status() == 200)
      expect number_of(players[0], id) == 2 and table_of(players[0], id).earlier.size == 1
    })
  })
}

test "a push is refused in a break, and in any game but the one that it was meant for" {
  play(() => {
    players = [joined("ann"), joined("bo")]
    (id, bo) = (in_first_break(players), players[1])
    brie = Move { load: :cheese(Cheese { seat: 1, variety: :brie }), rack: :cool }
    for (turns_seen, game_seen) in [(0, 2), (11, 1)] {
      expect bo.send(Server.turns.push(id, turns_seen, brie, game_seen: game_seen)) fails e
        and e.message == "This game is over."
    }

    all_ready(players, id)
    expect bo.send(Server.turns.push(id, 0, brie, game_seen: 1)) fails e
      and e.message.contains("moved on since you saw it")
    bo.send(Server.turns.push(id, 0, brie, game_seen: 2))
  })
}

test "a push that names no game is refused once the second has begun" {
  play(() => {
    players = [joined("ann"), joined("bo")]
    (id, bo) = (in_first_break(players), players[1])
    all_ready(players, id)
    expect bo.send(Server.turns.push(id, 0, table_of(bo, id).game.legal_moves()[0])) fails e
      and e.message == "The game has moved on since you saw it, so nothing was pushed."
    expect number_of(bo, id) == 2 and table_of(bo, id).game.turns.is_empty()
  })
}

test "nobody is sent a best age of the next game until it starts, and then only their own" {
  play_dealt(guest_first, two_deals(usual_deal, [6, 6, 7, 5, 3, 4, 7, 10]), () => {
    (ann, bo) = (joined("ann"), joined("bo"))
    (id, by_seat) = (started(ann, [copy bo], setup: live_match), [copy bo, copy ann])
    finish_by_pushing(by_seat, id)
    expect best_ages_of(bo, id) == [3, 5, 8, 12] and best_ages_of(ann, id) == [6, 4, 9, 12]
    all_ready(by_seat, id)
    expect best_ages_of(bo, id) == [6, 6, 7, 5] and best_ages_of(ann, id) == [3, 4, 7, 10]
  })
}

test "someone with an invitation but no seat learns nothing of a match, and can't take part" {
  play(() => {
    (players, dee) = (["ann", "bo", "cy"].map(name => joined(name)), joined("dee"))
    id = gathered(players[0], players[1..], setup: live_match)
    code = code_of(players[0], id)
    players[0].send(starting(players[0], id))
    in_first_game = dee.send(Server.lobby.preview(code))
    for stage in 0..3 {
      if stage == 1 { finish_by_pushing(players, id) }
      if stage == 2 { all_ready(players, id) }
      expect dee.send(Server.lobby.preview(code)) == in_first_game
      expect dee.send(Server.lobby.join(code)) fails e and e.message.contains("already started")
      expect dee.send(Server.breaks.ready(id, 1)) fails e and e.kind is :not_found
      expect dee.send(Server.caves.one(id)) fails e and e.kind is :not_found
    }
  })
}

test "a player whose account is disabled can't press Ready, and the match goes on without it" {
  play(() => {
    (ann, (bo, bos_id)) = (joined("ann"), invited("bo"))
    id = in_first_break([copy ann, copy bo])
    signed_in("admin").send(Server.people.set_disabled(bos_id, true))
    expect bo.send(Server.breaks.ready(id, 1)) fails e and e.kind is :signed_out
    wait(121s)
    expect number_of(ann, id) == 2
  })
}

// ## A plain model of the breaks, in a match for three

type Seat = Int where 0 <= it <= 2

type Step =
  | ready(Seat)
  | ready_for(Seat, after_game: GameNumber)
  | go_away(Seat)
  | come_back(Seat)
  | finish
  | idle
  | crash

type Steps = List<Step> where it.size <= 20

// `seconds` is how long the break has lasted.
data Model {
  game: Int = 1,
  is_over: Bool = true,
  seconds: Int = 0,
  is_ready: [Bool; 3] = [false; 3],
  is_away: [Bool; 3] = [false; 3],
}

fn Model.is_in_break(self) -> Bool { @is_over and @game < 3 }

fn Model.awaited(self) -> List<Int> {
  [0, 1, 2].filter(seat => @is_in_break() and not @is_ready[seat] and not @is_away[seat])
}

fn Model.press(edit self, player: TestClient, id: Str, seat: Seat, after_game: Int) {
  counts = @is_in_break() and after_game == @game
  expect (player.post_call(Server.breaks.ready(id, after_game)).status() == 200) == counts
  if counts { @is_ready[seat] = true }
}

fn Model.act(edit self, players: [TestClient], id: Str, step: Step) {
  match step {
    :ready(seat) => @press(players[seat], id, seat, copy @game)
    :ready_for(seat, after_game) => @press(players[seat], id, seat, after_game)
    :go_away(seat) | :come_back(seat) => {
      @is_away[seat] = step is :go_away(_)
      players[seat].send(Server.stand_in.set_away(id, @is_away[seat]))
    }
    :finish => {
      finish_by_pushing(players, id)
      @is_over = true
    }
    :idle => if @is_in_break() {
      wait(70s)
      @seconds += 70
    }
    :crash => {
      kill()
      start([])
    }
  }

  if @is_in_break() and (@awaited().is_empty() or @seconds >= 120) {
    self = Model { game: @game + 1, is_over: false, is_away: @is_away }
  }
}

fn agrees_with_model(steps: [Step]) {
  play(() => {
    players = ["ann", "bo", "cy"].map(name => joined(name))
    id = in_first_break(players)
    var model = Model {}
    for step in steps {
      model.act(players, id, step)
      table = table_of(players[0], id)
      expect (table.game.number, table.game.is_over()) == (model.game, model.is_over)
      expect table.awaited == model.awaited()
    }
  })
}

test "a match goes from game to game as a plain model does" (steps: Steps) {
  set_time_limit(2m)
  agrees_with_model(steps)
}

test "a break runs out, and the computer opens the next game for someone who went away in it" {
  agrees_with_model([:go_away(1), :idle, :idle, :finish])
}
