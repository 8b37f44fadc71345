// The files in old_rematches/ were saved in a scene, by the last release that didn't record who was
// removed. Ann, Bo and Cy finished two games, Removal and Plain. Ann opened a rematch of each, and
// Bo joined both. She removed him from Removal's.
import server/scenarios { TestClient, wait }
import ./account { signed_in }
import ./caves
import ./lobby { code_of, names_in, player_at }
import ./main { play_by_chance }
import ./record
import ./rematch { removed_you }

with scenarios

const state_0: [u8] = embed "old_rematches/state.0"
const state_1: [u8] = embed "old_rematches/state.1"

fn play_on_old_data(scene: fn()) {
  files: [(Str, [u8])] = [("data/state.0", state_0), ("data/state.1", state_1)]
  play_by_chance(files: files, () => {
    wait(48h)  // Every scene uses the same idempotency keys, so the saved ones have to expire.
    scene()
  })
}

// The ids of the finished game that has this name, and of its rematch.
fn game_and_rematch(ann: TestClient, name: Str) -> (Text, Text) {
  finished = ann.send(Server.record.all()).filter(it => it.name == name)
  waiting = ann.send(Server.caves.mine()).filter(it => it.setup.name == name)
  (finished[0].id, waiting[0].id)
}

const removed_someone = "The host removed someone from this rematch, so ask for its new invitation."

test "an old rematch that had a removal needs its invitation, even after another removal" {
  play_on_old_data(() => {
    (ann, bo, cy) = (signed_in("ann"), signed_in("bo"), signed_in("cy"))
    (id, next) = game_and_rematch(ann, "Removal")
    for player in [copy bo, copy cy] {
      expect player.send(Server.rematch.join(id)) fails e and e.message == removed_someone
    }

    _ = cy.send(Server.lobby.join(code_of(ann, next)))
    expect [copy ann, copy cy].all(player => player.send(Server.rematch.join(id)) == next)

    ann.send(Server.lobby.remove(next, player_at(ann, next, 1)))
    expect cy.send(Server.rematch.join(id)) fails e and e.message == removed_you
    expect bo.send(Server.rematch.join(id)) fails e and e.message == removed_someone
    expect bo.send(Server.caves.mine()).map(it => Text(it.setup.name)) == ["Plain"]
  })
}

test "an old rematch that had no removal works as a new one does" {
  play_on_old_data(() => {
    (ann, bo, cy) = (signed_in("ann"), signed_in("bo"), signed_in("cy"))
    (id, next) = game_and_rematch(ann, "Plain")
    ann.send(Server.lobby.remove(next, player_at(ann, next, 1)))
    expect bo.send(Server.rematch.join(id)) fails e and e.message == removed_you
    expect cy.send(Server.rematch.join(id)) == next and names_in(ann, next) == ["ann", "cy"]
  })
}
