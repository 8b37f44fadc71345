import tasks
import test_tabs { css }
import server/scenarios { becomes_true, wait }
import ./account { joined }
import ./dealing { started }
import ./lobby { gathered, names_in, player_at }
import ./main { play }
import ./stand_in
import ./turns { play_to_end }

with scenarios

test "one player asks for a rematch, and the other joins it" with test_tabs {
  play(() => {
    (ann, bo) = (joined("ann"), joined("bo"))
    id = started(ann, [copy bo])
    expect ann.send(Server.rematch.join(id)) fails e and e.message == "Finish this game first."
    play_to_end([copy ann, copy bo], id)
    expect joined("cy").send(Server.rematch.join(id)) fails e and e.kind is :not_found

    (anns, bos) = (ann.open_tab("/caves/{id}"), bo.open_tab("/caves/{id}"))
    bos.click("Play again")
    expect bos.is_visible("Start the game")
    expect becomes_true(5s, () => anns.is_visible("Join the rematch"))
    anns.click("Join the rematch")
    expect anns.address() == bos.address() and anns.texts(css(".seat-name")) == ["bo", "ann"]
  })
}

test "players who ask for a rematch at once end up in the same cave" {
  play(() => {
    simulate(only: [], () => {
      players = ["ann", "bo"].map(name => joined(name))
      id = started(players[0], players[1..])
      play_to_end(players, id)
      replies = tasks.map_index(2, i => players[i].post_call(Server.rematch.join(id)))
      expect replies[0].status() == 200 and replies[0].body == replies[1].body
    })
  })
}

test "a rematch keeps the computer players, and doesn't let back in someone who was removed" {
  play(() => {
    (ann, bo) = (joined("ann"), joined("bo"))
    id = gathered(ann, [copy bo])
    ann.send(Server.lobby.add_computer(id))
    ann.send(Server.dealing.start(id))
    for player in [copy ann, copy bo] { player.send(Server.stand_in.set_away(id, true)) }
    wait(2m)

    next = ann.send(Server.rematch.join(id))
    expect bo.send(Server.rematch.join(id)) == next and names_in(ann, next) == ["ann", "Pip", "bo"]
    ann.send(Server.lobby.remove(next, player_at(ann, next, 2)))
    expect bo.send(Server.rematch.join(id)) != next and names_in(ann, next) == ["ann", "Pip"]
  })
}
