import tasks
import server/scenarios { TestClient, anonymous, kill, wait }
import server/two_worlds
import ../share/setup { Setup }
import ./account { joined, signed_in }
import ./caves { Table }
import ./finishing { finish_by_pushing }
import ./lobby { code_of, friday, gathered, names_in, player_at }
import ./main { play, play_by_chance, play_dealt, play_drawn }
import ./order { guest_first }
import ./record
import ./turns { best_ages_of, push_onto }
import ./rematch

with scenarios

// Random numbers for a test that chooses the first best ages to be drawn.
pub shared type FixedAges { pub left: List<Int> }

pub FixedAges is Random {
  fn below(edit self, n: Int) -> Int {
    if n == 10 and not @left.is_empty() { @left.remove(0) - 3 } else { Random.below(n) }
  }

  fn bytes(self, n: Int) -> List<u8> { Random.bytes(n) }
}

// Best ages for a quick game for two, by seat. On the warm rack, they earn 24 points and 29.
pub const usual_deal: List<Int> = [3, 5, 8, 12, 6, 4, 9, 12]

// Best ages for the first two games of a match. Those in between are drawn for nobody.
pub fn two_deals(first_game: List<Int>, second_game: List<Int>) -> List<Int> {
  first_game + List.filled(draws_for_a_game - first_game.size, 3) + second_game
}

// The call that starts a game with the players who are in the cave now.
pub fn starting(viewer: TestClient, id: Str) -> calls.ExportCall<()> {
  cave = viewer.send(Server.caves.mine()).first_where(it => it.id == id) else panic("not listed")
  Server.dealing.start(id, Seen.of(cave.seats.map(it => it.player)))
}

// Returns the id of a cave whose game has begun.
pub fn started(host: TestClient, guests: [TestClient], setup: Setup = friday) -> Text {
  id = gathered(host, guests, setup: setup)
  host.send(starting(host, id))
  id
}

pub fn table_of(player: TestClient, id: Str) -> Table {
  :playing(table) = player.send(Server.caves.one(id)).stage else panic("the game hasn't started")
  table
}

test "only the host starts a game, with two players or more, and only once" {
  play(() => {
    (ann, bo) = (joined("ann"), joined("bo"))
    id = gathered(ann, [])
    expect ann.send(starting(ann, id)) fails e and e.message.contains("takes two players")
    _ = bo.send(Server.lobby.join(code_of(ann, id)))
    expect bo.send(starting(ann, id)) fails e and e.kind is :forbidden
    ann.send(starting(ann, id))
    dealt = table_of(ann, id)
    expect ann.send(starting(ann, id)) fails e and e.message.contains("already started")
    expect table_of(ann, id) == dealt
  })
}

test "each player is told the best ages of their own cheeses, and no others" {
  play_drawn(each(0..6), () => {
    names = ["ann", "bo", "cy"]
    players = names.map(name => joined(name))
    id = started(players[0], players[1..], setup: Setup { ..friday, length: :classic })
    for number, player in players {
      seat = names_in(player, id).find(names[number]) else panic("everyone has a seat")
      table = table_of(player, id)
      expect table.game.hand(seat).size == 6
      expect table.secrets.map(secret => secret.cheese) == table.game.hand(seat)
    }

    expect signed_in("admin").send(Server.caves.one(id)) fails e and e.kind is :not_found
  })
}

test "every best age from 3 to 12 can be drawn" {
  drawn = Set.of(List.filled_by(1000, _ => Int(draw_best_age())))
  expect drawn.size == 10 and drawn.has(3) and drawn.has(12)
}

// By chance, two cheeses would keep the same gap in all of these games less than once in a million
// runs.
test "no cheese's best age follows from another's, or from an earlier game" {
  play(() => {
    players = ["ann", "bo", "cy", "di", "ed"].map(name => joined(name))
    deals = List.filled_by(12, _ => {
      id = started(players[0], players[1..], setup: Setup { ..friday, length: :long })
      players.flat_map(player => best_ages_of(player, id))
    })

    for one in 0..40 {
      expect Set.of(deals.map(ages => ages[one])).size > 1
      for other in 0..one {
        expect Set.of(deals.map(ages => (ages[one] - ages[other]).floor_mod(10))).size > 1
      }
    }
  })
}

test "each order of three players comes up 20 to 80 times in 300 starts" {
  set_time_limit(3m)
  play_by_chance(() => {
    var times = Map<List<Int>, Int>()
    for trio in 0..15 {  // Nobody can be in more than 20 games.
      names = ["ann", "bo", "cy"].map(name => "{name}{trio}")
      players = names.map(name => joined(name))
      for _ in 0..20 {
        seated = names_in(players[0], started(players[0], players[1..]))
        times.get_or_insert(seated.filter_map(name => names.find(name)), 0) += 1
      }
    }

    expect times.size == 6 and times.all((_, count) => 20 <= count <= 80)
  })
}

test "a guest who is drawn first moves first, and each player's points are still their own" {
  play_dealt(guest_first, usual_deal, () => {
    (ann, bo) = (joined("ann"), joined("bo"))
    id = started(ann, [copy bo])
    expect best_ages_of(bo, id) == [3, 5, 8, 12] and best_ages_of(ann, id) == [6, 4, 9, 12]
    expect ann.send(Server.caves.one(id)).seats.map(it => it.is_host) == [false, true]
    expect push_onto(ann, id, :warm) fails e and e.message == "It isn't your turn."
    finish_by_pushing([copy bo, copy ann], id)

    game = table_of(ann, id).game
    expect game.is_over() and game.turns.size == 11 and game.sales().size == 8
    expect game.sales().all(sale => sale.age == [3, 6][sale.cheese.seat])
    expect ann.send(Server.record.all()).map(it => (it.place, it.score)) == [(1, 29)]
    expect bo.send(Server.record.all()).map(it => (it.place, it.score)) == [(2, 24)]
  })
}

test "whoever is drawn first has their full time from the start" {
  play_drawn(guest_first, () => {
    ann = joined("ann")
    id = gathered(ann, [joined("bo")], setup: Setup { ..friday, pace: :live })
    wait(5m)
    ann.send(starting(ann, id))
    wait(119s)
    expect table_of(ann, id).game.turns.is_empty()
    wait(2s)
    expect table_of(ann, id).game.turns.size == 1
  })
}

test "a start that's sent again after a restart keeps the order and the best ages" {
  play_by_chance(() => {
    players = ["ann", "bo", "cy", "di", "ed"].map(name => joined(name))
    ann = players[0]
    id = gathered(ann, players[1..])
    (same_call, call) = (ann.with_header("idempotency-key", "k1"), starting(ann, id))
    same_call.send(call)
    first_saved = players.map(player => player.send(Server.caves.one(id)))
    kill()
    scenarios.start([])
    same_call.send(call)
    expect ann.send(call) fails e and e.message.contains("already started")
    expect players.map(player => player.send(Server.caves.one(id))) == first_saved
  })
}

test "of three starts that the host sends at once, exactly one makes a draw" {
  play_by_chance(() => {
    simulate(only: [], () => {
      ann = joined("ann")
      call = starting(ann, gathered(ann, [joined("bo")]))
      replies = tasks.map_index(3, _ => ann.post_call(call))
      expect replies.count(reply => reply.status() == 200) == 1
      expect replies.count(reply => reply.contains("already started")) == 2
    })
  })
}

test "a start that's refused leaves the players waiting, as they joined" {
  play_drawn(guest_first, () => {
    (ann, bo, cy) = (joined("ann"), joined("bo"), joined("cy"))
    id = gathered(ann, [copy bo])
    call = starting(ann, id)
    bo.send(Server.lobby.leave(id))
    _ = cy.send(Server.lobby.join(code_of(ann, id)))
    expect ann.send(call) fails e and e.message.contains("The players have changed")
    expect ann.send(Server.caves.one(id)).stage is :waiting(_)
    expect names_in(ann, id) == ["ann", "cy"]
  })
}

test "the seats are fixed once the game has started" {
  play(() => {
    (ann, bo) = (joined("ann"), joined("bo"))
    id = gathered(ann, [copy bo])
    code = code_of(ann, id)
    ann.send(starting(ann, id))
    expect joined("cy").send(Server.lobby.join(code)) fails e
      and e.message.contains("already started")
    expect bo.send(Server.lobby.join(code)) == id
    expect bo.send(Server.lobby.leave(id)) fails e and e.message.contains("already started")
    for call in [
      Server.lobby.add_computer(id),
      Server.lobby.remove(id, player_at(ann, id, 1)),
      Server.lobby.close(id),
    ] {
      expect ann.send(call) fails e and e.message.contains("already started")
    }
  })
}

test "a stranger or an admin can't tell whether a cave has started its game" {
  set_time_limit(5m)
  two_worlds.run(play, worlds => {
    (ann, outsiders) = (joined("ann"), [joined("bo"), signed_in("admin"), anonymous()])
    id = ann.send(Server.lobby.open(friday))
    ann.send(Server.lobby.add_computer(id))
    call = starting(ann, id)
    _ = worlds.secretly(owner: ann, outsiders: outsiders, () => ann.post_call(call))
    for outsider in outsiders {
      _ = outsider.post_call(Server.lobby.leave(id))
      _ = outsider.post_call(Server.rematch.join(id))
    }
  })
}
