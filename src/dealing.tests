import server/scenarios { TestClient, anonymous }
import server/two_worlds
import ../share/setup { Setup }
import ./account { joined, signed_in }
import ./caves { Table }
import ./lobby { code_of, friday, gathered, player_at }
import ./main { play }
import ./turns { best_ages_of }
import ./rematch

with scenarios

// The call that starts a game with the players who are in the cave now.
pub fn starting(viewer: TestClient, id: Str) -> calls.ExportCall<()> {
  cave = viewer.send(Server.caves.mine()).first_where(it => it.id == id) else panic("not listed")
  Server.dealing.start(id, Seen.of(cave.seats.map(seat => seat.player)))
}

// Returns the id of a cave whose game has begun. The host moves first.
pub fn started(host: TestClient, guests: [TestClient], setup: Setup = friday) -> Text {
  id = gathered(host, guests, setup: setup)
  host.send(starting(host, id))
  id
}

pub fn table_of(player: TestClient, id: Str) -> Table {
  :playing(table) = player.send(Server.caves.one(id)).stage else panic("the game hasn't started")
  table
}

test "only the host starts a game, with two players or more, and only once" {
  play(() => {
    (ann, bo) = (joined("ann"), joined("bo"))
    id = gathered(ann, [])
    expect ann.send(starting(ann, id)) fails e and e.message.contains("takes two players")
    _ = bo.send(Server.lobby.join(code_of(ann, id)))
    expect bo.send(starting(ann, id)) fails e and e.kind is :forbidden
    ann.send(starting(ann, id))
    dealt = table_of(ann, id)
    expect ann.send(starting(ann, id)) fails e and e.message.contains("already started")
    expect table_of(ann, id) == dealt
  })
}

test "each player is told the best ages of their own cheeses, and no others" {
  play(() => {
    players = ["ann", "bo", "cy"].map(name => joined(name))
    id = started(players[0], players[1..], setup: Setup { ..friday, length: :classic })
    for seat, player in players {
      table = table_of(player, id)
      expect table.game.hand(seat).size == 6
      expect table.secrets.map(secret => secret.cheese) == table.game.hand(seat)
    }

    expect signed_in("admin").send(Server.caves.one(id)) fails e and e.kind is :not_found
  })
}

test "every best age from 3 to 12 can be drawn" {
  drawn = Set.of(List.filled_by(1000, _ => Int(draw_best_age())))
  expect drawn.size == 10 and drawn.has(3) and drawn.has(12)
}

// By chance, two cheeses would keep the same gap in all of these games less than once in a million
// runs.
test "no cheese's best age follows from another's, or from an earlier game" {
  play(() => {
    players = ["ann", "bo", "cy", "di", "ed"].map(name => joined(name))
    deals = List.filled_by(12, _ => {
      id = started(players[0], players[1..], setup: Setup { ..friday, length: :long })
      players.flat_map(player => best_ages_of(player, id))
    })

    for one in 0..40 {
      expect Set.of(deals.map(ages => ages[one])).size > 1
      for other in 0..one {
        expect Set.of(deals.map(ages => (ages[one] - ages[other]).floor_mod(10))).size > 1
      }
    }
  })
}

test "the seats are fixed once the game has started" {
  play(() => {
    (ann, bo) = (joined("ann"), joined("bo"))
    id = gathered(ann, [copy bo])
    code = code_of(ann, id)
    ann.send(starting(ann, id))
    expect joined("cy").send(Server.lobby.join(code)) fails e
      and e.message.contains("already started")
    expect bo.send(Server.lobby.join(code)) == id
    expect bo.send(Server.lobby.leave(id)) fails e and e.message.contains("already started")
    for call in [
      Server.lobby.add_computer(id),
      Server.lobby.remove(id, player_at(ann, id, 1)),
      Server.lobby.close(id),
    ] {
      expect ann.send(call) fails e and e.message.contains("already started")
    }
  })
}

test "a stranger or an admin can't tell whether a cave has started its game" {
  set_time_limit(5m)
  two_worlds.run(play, worlds => {
    (ann, outsiders) = (joined("ann"), [joined("bo"), signed_in("admin"), anonymous()])
    id = ann.send(Server.lobby.open(friday))
    ann.send(Server.lobby.add_computer(id))
    call = starting(ann, id)
    _ = worlds.secretly(owner: ann, outsiders: outsiders, () => ann.post_call(call))
    for outsider in outsiders {
      _ = outsider.post_call(Server.lobby.leave(id))
      _ = outsider.post_call(Server.rematch.join(id))
    }
  })
}
