import tasks
import test_tabs { css }
import server/access_test { Customer }
import server/request_search
import server/scenarios { TestClient, becomes_true, count_files_containing, kill, start }
import ../share/setup { Setup }
import ./account { joined, signed_in }
import ./breaks { all_ready, in_first_break, live_match }
import ./caves
import ./dealing { started, starting }
import ./finishing { finish_by_computer, finish_by_pushing, finish_without_looking }
import ./lobby { code_of, friday, gathered, names_in, player_at }
import ./main { play, play_by_chance }

with scenarios

test "one player asks for a rematch, and the other joins it" with test_tabs {
  play(() => {
    (ann, bo) = (joined("ann"), joined("bo"))
    id = started(ann, [copy bo])
    expect ann.send(Server.rematch.join(id)) fails e and e.message == "Finish this game first."
    finish_by_pushing([copy ann, copy bo], id)
    expect joined("cy").send(Server.rematch.join(id)) fails e and e.kind is :not_found

    (anns, bos) = (ann.open_tab("/caves/{id}"), bo.open_tab("/caves/{id}"))
    bos.click("Play again")
    expect bos.is_visible("Start the game")
    expect becomes_true(5s, () => anns.is_visible("Join the rematch"))
    anns.click("Join the rematch")
    expect anns.address() == bos.address() and anns.texts(css(".seat-name")) == ["bo", "ann"]
  })
}

test "players who ask for a rematch at once end up in the same cave" {
  play(() => {
    simulate(only: [], () => {
      players = ["ann", "bo"].map(name => joined(name))
      id = started(players[0], players[1..])
      finish_by_pushing(players, id)
      replies = tasks.map_index(2, i => players[i].post_call(Server.rematch.join(id)))
      expect replies[0].status() == 200 and replies[0].body == replies[1].body
    })
  })
}

test "a rematch keeps the computer players, and doesn't let back in someone who was removed" {
  play(() => {
    (ann, bo) = (joined("ann"), joined("bo"))
    id = gathered(ann, [copy bo])
    ann.send(Server.lobby.add_computer(id))
    ann.send(starting(ann, id))
    _ = finish_by_computer([copy ann, copy bo], id)

    next = ann.send(Server.rematch.join(id))
    expect bo.send(Server.rematch.join(id)) == next and names_in(ann, next) == ["ann", "Pip", "bo"]
    ann.send(Server.lobby.remove(next, player_at(ann, next, 2)))
    expect bo.send(Server.rematch.join(id)) fails e and e.message == removed_you
    expect names_in(ann, next) == ["ann", "Pip"]
  })
}

test "a full rematch refuses a player until a computer player is removed, and keeps its invitation" {
  play(() => {
    (ann, bo) = (joined("ann"), joined("bo"))
    id = started(ann, [copy bo])
    finish_by_pushing([copy ann, copy bo], id)
    next = ann.send(Server.rematch.join(id))
    for _ in 0..4 { ann.send(Server.lobby.add_computer(next)) }
    expect bo.send(Server.rematch.join(id)) fails e
      and e.message == "Every seat in this cave is taken."
    expect bo.send(Server.caves.mine()).is_empty()

    code = code_of(ann, next)
    ann.send(Server.lobby.remove(next, :computer(:nibbles)))
    expect code_of(ann, next) == code and bo.send(Server.rematch.join(id)) == next
    expect names_in(bo, next) == ["ann", "Pip", "Crumb", "Squeak", "bo"]
  })
}

pub const removed_you = "The host removed you from this rematch."

// `id` is the finished game's, and `next` is that of its rematch, which Ann hosts.
data AfterRemoval { players: List<TestClient>, id: Text, next: Text, old_code: Text }

fn remove_bo() -> AfterRemoval {
  players = ["ann", "bo", "cy"].map(name => joined(name))
  (ann, bo) = (players[0], players[1])
  id = started(ann, players[1..])
  finish_by_pushing(players, id)
  next = ann.send(Server.rematch.join(id))
  old_code = code_of(bo, bo.send(Server.rematch.join(id)))
  ann.send(Server.lobby.remove(next, player_at(ann, next, 1)))
  AfterRemoval { players, id, next, old_code }
}

test "someone who is removed from a rematch is told so, and the others still join it"
    with test_tabs {
  play(() => {
    AfterRemoval { players, id, next, .. } = remove_bo()
    if each(false, true) {
      kill()
      start([])
    }

    [anns, bos, cys] = players.map(player => player.open_tab("/caves/{id}")) else never
    bos.click(css(".verdict button"))
    expect bos.is_visible(removed_you) and players[1].send(Server.caves.mine()).is_empty()
    for tab in [cys, anns] {
      tab.click("Join the rematch")
      expect tab.address() == "/caves/{next}" and tab.texts(css(".seat-name")) == ["ann", "cy"]
    }
  })
}

test "only a rematch's new invitation seats someone who was removed from it" {
  play(() => {
    AfterRemoval { players, id, next, old_code } = remove_bo()
    (ann, bo) = (players[0], players[1])
    expect bo.send(Server.lobby.join(old_code)) fails e and e.kind is :not_found
    expect bo.send(Server.lobby.join(code_of(ann, next))) == next
    expect bo.send(Server.rematch.join(id)) == next and names_in(ann, next) == ["ann", "bo"]

    bo.send(Server.lobby.leave(next))
    expect bo.send(Server.rematch.join(id)) fails e and e.message == removed_you
  })
}

test "once a rematch has closed, someone who was removed from it can host the next" {
  play(() => {
    AfterRemoval { players, id, next, .. } = remove_bo()
    (ann, bo, cy) = (players[0], players[1], players[2])
    ann.send(Server.lobby.close(next))
    bos = bo.send(Server.rematch.join(id))
    expect bo.send(Server.caves.one(bos)).is_host and cy.send(Server.rematch.join(id)) == bos
  })
}

test "once a rematch has started, someone who was removed from it can host the next"
    with test_tabs {
  play(() => {
    players = ["ann", "bo", "cy"].map(name => joined(name))
    (ann, bo, id) = (players[0], players[1], started(players[0], players[1..]))
    finish_by_pushing(players, id)
    [next, ..] = players.map(player => player.send(Server.rematch.join(id))) else never
    ann.send(Server.lobby.remove(next, player_at(ann, next, 1)))
    ann.send(starting(ann, next))

    tab = bo.open_tab("/caves/{id}")
    tab.click("Play again")
    bos = ann.send(Server.rematch.join(id))
    expect tab.address() == "/caves/{bos}" and bo.send(Server.caves.one(bos)).is_host
    expect names_in(ann, bos) == ["bo", "ann"] and names_in(ann, next) == ["ann", "cy"]
  })
}

test "a removal keeps someone out of a rematch, even if they leave or ask at that moment" {
  play(() => {
    simulate(only: [], () => {
      AfterRemoval { players, id, next, .. } = remove_bo()
      (ann, cy) = (players[0], players[2])
      _ = cy.send(Server.rematch.join(id))
      removal = Server.lobby.remove(next, player_at(ann, next, 1))
      _ = tasks.map_index(3, i => match i {
        0 => ann.post_call(removal)
        1 => cy.post_call(Server.lobby.leave(next))
        else => cy.post_call(Server.rematch.join(id))
      })

      expect cy.send(Server.rematch.join(id)) fails e and e.message == removed_you
      expect cy.send(Server.caves.mine()).is_empty() and names_in(ann, next) == ["ann"]
    })
  })
}

test "removing a person who doesn't exist keeps nobody out of a rematch, and isn't saved" {
  play(() => {
    AfterRemoval { players, id, next, .. } = remove_bo()
    players[0].send(Server.lobby.remove(next, :person("made-up")))
    expect players[2].send(Server.rematch.join(id)) == next
    expect count_files_containing("made-up") == 0
  })
}

// By chance, all ten games would have the same order once in ten million runs.
test "each rematch waits with its host first, and then has a draw of its own" {
  set_time_limit(2m)
  play_by_chance(() => {
    ann = joined("ann")
    var id = gathered(ann, []), orders = Set<List<Text>>()
    for _ in 0..2 { ann.send(Server.lobby.add_computer(id)) }
    for _ in 0..10 {
      expect names_in(ann, id) == ["ann", "Pip", "Nibbles"]
      ann.send(starting(ann, id))
      orders.add(names_in(ann, id))
      _ = finish_by_computer([copy ann], id)
      id = ann.send(Server.rematch.join(id))
    }

    expect orders.size > 1
  })
}

test "a rematch has the same settings, and needs room among a player's twenty caves" {
  play(() => {
    (ann, bo) = (joined("ann"), joined("bo"))
    setup = Setup { name: "Sunday", length: :classic, pace: :weekly }
    id = gathered(ann, [copy bo], setup: setup)
    ann.send(Server.lobby.add_computer(id))
    ann.send(starting(ann, id))
    _ = finish_by_computer([copy ann, copy bo], id)

    // The finished game doesn't count as one of Bo's twenty.
    others = List.filled_by(20, _ => gathered(bo, []))
    expect bo.send(Server.rematch.join(id)) fails e and e.message.contains("20 caves already")
    next = ann.send(Server.rematch.join(id))
    expect bo.send(Server.rematch.join(id)) fails e and e.message.contains("20 caves already")
    bo.send(Server.lobby.close(others[0]))
    expect bo.send(Server.rematch.join(id)) == next
    expect bo.send(Server.caves.one(next)).setup == setup
  })
}

test "a match is one of a player's twenty caves until its last sale, and its rematch is a match" {
  play(() => {
    players = [joined("ann"), joined("bo")]
    (ann, id) = (players[0], in_first_break(players))
    for _ in 0..19 { _ = gathered(ann, []) }
    cys_cave = gathered(joined("cy"), [])
    join = Server.lobby.join(code_of(signed_in("cy"), cys_cave))
    for call in [Server.lobby.open(friday), copy join] {
      expect ann.send(call) fails e and e.message.contains("20 caves already")
    }

    for player in players {
      expect player.send(Server.rematch.join(id)) fails e
        and e.message == "Finish this match first."
    }

    all_ready(players, id)
    finish_by_pushing(players, id)
    expect ann.send(join) == cys_cave
    next = players[1].send(Server.caves.one(players[1].send(Server.rematch.join(id))))
    expect next.setup == live_match and next.stage is :waiting(_)
  })
}

// The search in access.tests seldom gets to the end of a game, so this one has little else to do.
test "no request breaks a rule or crashes, once a game is over" (seed: request_search.Seed) {
  set_time_limit(5m)
  request_search.run(play, seed, set_up_rivals, except: account_routes, requests: 150)
}

// These are left to the search in access.tests, which has staff.
const account_routes: [Str] = [
  "POST /_calls/people/invite",
  "POST /_calls/people/set_disabled",
  "POST /_calls/people/set_role",
  "POST /_calls/people/withdraw",
  "POST /_calls/reset/set_password",
]

fn set_up_rivals(name: Str) -> Customer {
  rivals = [joined(name), joined("rival-{name}")]
  in_break = started(rivals[0], rivals[1..], setup: Setup { ..friday, format: :whole_match })
  finish_without_looking(rivals, in_break)
  rivals[0].send(Server.breaks.ready(in_break, 1))

  id = started(rivals[0], rivals[1..])
  finish_without_looking(rivals, id)
  next = rivals.map(rival => rival.send(Server.rematch.join(id)))
  rivals[1].send(Server.lobby.leave(next[1]))
  rivals[0].send(Server.lobby.add_computer(next[0]))
  rivals[0].send(Server.lobby.remove(next[0], :computer(:pip)))
  Customer { people: rivals }
}
