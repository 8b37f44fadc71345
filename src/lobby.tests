import tasks
import server/scenarios { TestClient, anonymous, kill, start }
import ./account { joined, signed_in }
import ./caves
import ./dealing { starting }
import ./main { play }
import ./stand_in

with scenarios

pub const friday = Setup { name: "Friday", length: :quick, pace: :daily }

// Returns the id of a cave that `host` has opened and `guests` have joined.
pub fn gathered(host: TestClient, guests: [TestClient], setup: Setup = friday) -> Text {
  id = host.send(Server.lobby.open(setup))
  for guest in guests { _ = guest.send(Server.lobby.join(code_of(host, id))) }
  id
}

pub fn code_of(player: TestClient, id: Str) -> Text {
  :waiting(code) = player.send(Server.caves.one(id)).stage else panic("the game has started")
  code
}

pub fn names_in(player: TestClient, id: Str) -> List<Text> {
  player.send(Server.caves.one(id)).seats.map(it => it.name)
}

pub fn player_at(viewer: TestClient, id: Str, seat: Int) -> Player {
  viewer.send(Server.caves.one(id)).seats[seat].player
}

test "a cave is opened once, even if it's sent again after the server is killed" {
  play(() => {
    ann = joined("ann")
    same_call = ann.with_header("idempotency-key", "k1")
    id = same_call.send(Server.lobby.open(friday))
    kill()
    start([])
    expect same_call.send(Server.lobby.open(friday)) == id
    expect ann.send(Server.caves.mine()).size == 1
    expect joined("bo").send(Server.caves.mine()).is_empty()
    expect anonymous().send(Server.caves.mine()) fails e and e.kind is :signed_out
  })
}

test "nobody is in more than twenty unfinished caves" {
  play(() => {
    (ann, bo) = (joined("ann"), joined("bo"))
    for _ in 0..20 { _ = gathered(ann, []) }
    expect ann.send(Server.lobby.open(friday)) fails e and e.message.contains("20 caves already")
    expect gathered(bo, [ann]) fails e and e.message.contains("20 caves already")
  })
}

test "a friend joins once, leaves, and can come back" {
  play(() => {
    (ann, bo) = (joined("ann"), joined("bo"))
    id = gathered(ann, [copy bo, copy bo])
    expect names_in(ann, id) == ["ann", "bo"]
    bo.send(Server.lobby.leave(id))
    expect names_in(ann, id) == ["ann"] and bo.send(Server.caves.mine()).is_empty()
    expect bo.send(Server.lobby.join(code_of(ann, id).upper_ascii())) == id
  })
}

test "someone who is removed can't come back with the invitation that they had" {
  play(() => {
    (ann, bo) = (joined("ann"), joined("bo"))
    id = gathered(ann, [copy bo])
    old_code = code_of(bo, id)
    ann.send(Server.lobby.remove(id, player_at(ann, id, 1)))
    expect bo.send(Server.lobby.join(old_code)) fails e and e.kind is :not_found
    expect bo.send(Server.caves.one(id)) fails e and e.kind is :not_found
  })
}

test "only the host adds computers, removes players or closes the cave, and can't leave it" {
  play(() => {
    (ann, bo) = (joined("ann"), joined("bo"))
    id = gathered(ann, [copy bo])
    ann.send(Server.lobby.add_computer(id))
    for call in [
      Server.lobby.add_computer(id),
      Server.lobby.remove(id, :computer(:pip)),
      Server.lobby.close(id),
    ] {
      expect bo.send(call) fails e and e.message == "Only the host can do that."
      expect signed_in("admin").send(call) fails e and e.kind is :not_found
    }

    for call in [Server.lobby.leave(id), Server.lobby.remove(id, player_at(ann, id, 0))] {
      expect ann.send(call) fails e and e.message.contains("The host can't leave")
    }

    expect names_in(bo, id) == ["ann", "bo", "Pip"]
    ann.send(Server.lobby.close(id))
    expect bo.send(Server.caves.mine()).is_empty()
  })
}

test "four friends race for the last two seats, and exactly two get one" {
  play(() => {
    simulate(only: [], () => {
      ann = joined("ann")
      id = gathered(ann, [])
      for _ in 0..2 { ann.send(Server.lobby.add_computer(id)) }
      (code, friends) = (code_of(ann, id), ["bo", "cy", "di", "ed"].map(name => joined(name)))
      replies = tasks.map_index(friends.size, i => friends[i].post_call(Server.lobby.join(code)))
      expect replies.count(reply => reply.status() == 200) == 2
      expect replies.count(reply => reply.contains("Every seat in this cave is taken.")) == 2
      expect ann.send(Server.lobby.add_computer(id)) fails e and e.kind is :invalid
      expect names_in(ann, id).size == 5
    })
  })
}

test "someone who left before the start can't use the invitation to see who is away" {
  play(() => {
    (ann, bo, cy) = (joined("ann"), joined("bo"), joined("cy"))
    id = gathered(ann, [copy bo, copy cy])
    code = code_of(cy, id)
    cy.send(Server.lobby.leave(id))
    ann.send(starting(ann, id))
    before = cy.send(Server.lobby.preview(code))
    bo.send(Server.stand_in.set_away(id, true))
    expect cy.send(Server.lobby.preview(code)) == before
    expect before.seats.map(it => it.name) == ["ann", "bo"]
  })
}
