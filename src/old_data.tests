// The files in old_data/ were saved in a scene, by the last release in which the host always went
// first. Ann hosted two games with Bo there. One is over, and the other has had three turns.
import test_tabs { css }
import server/scenarios
import ./account { signed_in }
import ./caves
import ./main { play_by_chance }
import ./record
import ./turns { best_ages_of, push_onto }

const state_0: [u8] = embed "old_data/state.0"
const state_1: [u8] = embed "old_data/state.1"
const state_end: [u8] = embed "old_data/state.end"

test "games from before the draw keep their order, secrets, scores and replay"
    with scenarios, test_tabs {
  files: [(Str, [u8])] = [
    ("data/state.0", state_0),
    ("data/state.1", state_1),
    ("data/state.end", state_end),
  ]
  play_by_chance(files: files, () => {
    (ann, bo) = (signed_in("ann"), signed_in("bo"))
    [unfinished] = bo.send(Server.caves.mine()) else panic("one game is being played")
    expect unfinished.status is :my_turn(_) and unfinished.setup.format is :one_game
    expect best_ages_of(ann, unfinished.id) == [7, 11, 10, 11]
    expect best_ages_of(bo, unfinished.id) == [6, 8, 10, 6]
    push_onto(bo, unfinished.id, :cool)

    [finished] = ann.send(Server.record.all()) else panic("one game is over")
    expect finished.score == 29 and finished.played is :single_game
    tab = ann.open_tab("/caves/{finished.id}")
    tab.click("Replay")
    expect tab.texts(css(".pushed")) == ["You pushed Brie onto Warm"]
    tab.type("Turn", "11")
    expect tab.texts(css(".scores .seat-name")) == ["ann (you)", "bo"]
    expect tab.texts(css(".score")) == ["29", "33"]
  })
}
