import test_tabs { css }
import server/scenarios { TestClient, wait }
import ../share/setup { Setup }
import ./account { joined }
import ./breaks { all_ready, in_first_break, live_match }
import ./caves
import ./dealing { started, two_deals, usual_deal }
import ./finishing { finish_by_pushing, scores_on_warm }
import ./lobby { friday }
import ./main { play, play_dealt }
import ./order { guest_first }
import ./turns { best_ages_of }

with scenarios, test_tabs

test "the record adds up a person's finished games, and lists the last to end first" {
  play(() => {
    (ann, bo) = (joined("ann"), joined("bo"))
    tab = ann.open_tab("/record")
    hosted = started(ann, [copy bo], setup: Setup { ..friday, name: "Slow" })
    visited = started(bo, [copy ann], setup: Setup { ..friday, name: "Fast" })
    _ = started(ann, [copy bo])
    tab.reload()
    expect tab.is_visible("Nothing has been to market yet")

    finish_by_pushing([copy bo, copy ann], visited)
    finish_by_pushing([copy ann, copy bo], hosted)
    (mine_at_home, theirs_away) = scores_on_warm(ann, bo, hosted)
    (theirs_at_home, mine_away) = scores_on_warm(bo, ann, visited)
    won = [mine_at_home >= theirs_away, mine_away >= theirs_at_home]
    perfect = best_ages_of(ann, hosted).count(it => it == 3)
      + best_ages_of(ann, visited).count(it => it == 6)
    average = F64(mine_at_home + mine_away) / 8.0

    tab.reload()
    expect tab.texts(css(".stats dd"))
      == ["2", "{won.count(it => it)}", average.to_fixed(1), "{perfect}"]
    expect tab.texts(css(".row-link")) == ["Slow", "Fast"]
    cells = tab.texts(css("tbody td")).filter(text => not text.is_empty())
    expect cells[1] == "bo" and cells[3] == if won[0] { "1st" } else { "2nd" }
    expect cells[4] == "{mine_at_home}" and cells[9] == "{mine_away}"
    expect ann.send(Server.caves.mine()).size == 1
    expect joined("cy").send(Server.record.all()).is_empty()
  })
}

test "a game counts as a win only for whoever had the most points" {
  play(() => {
    (ann, bo) = (joined("ann"), joined("bo"))
    id = started(ann, [copy bo])
    finish_by_pushing([copy ann, copy bo], id)
    (anns, bos) = scores_on_warm(ann, bo, id)
    for (player, has_won) in [(ann, anns >= bos), (bo, bos >= anns)] {
      expect player.open_tab("/record").texts(css(".stats dd"))[1]
        == if has_won { "1" } else { "0" }
    }
  })
}

test "a record has each game as it ends, and the match after its last sale" {
  (bos_last, anns_place, bos_total) = each((5, 2, 62), (12, 1, 57))
  play_dealt(guest_first, two_deals(usual_deal, [6, 6, 7, bos_last, 3, 4, 7, 10]), () => {
    (ann, bo) = (joined("ann"), joined("bo"))
    (id, by_seat) = (started(ann, [copy bo], setup: live_match), [copy bo, copy ann])
    finish_by_pushing(by_seat, id)
    expect record_of(ann) == [(:match_game(1, 2), 1, 29)]
    all_ready(by_seat, id)
    expect record_of(bo) == [(:match_game(1, 2), 2, 24)]
    expect ann.send(Server.record.recent()).is_empty()

    finish_by_pushing(by_seat, id)
    expect record_of(ann)
      == [(:whole_match, anns_place, 57), (:match_game(2, 2), 2, 28), (:match_game(1, 2), 1, 29)]
    expect record_of(bo) == [
      (:whole_match, 1, bos_total),
      (:match_game(2, 2), 1, bos_total - 24),
      (:match_game(1, 2), 2, 24),
    ]

    tab = ann.open_tab("/record")
    expect tab.texts(css(".stats dd"))
      == ["2", "1", "7.1", "2", "1", if anns_place == 1 { "1" } else { "0" }]
    expect tab.texts(css("tbody .badge")) == ["Game 2 of 2", "Game 1 of 2"]
    cells = tab.texts(css("tbody td")).filter(text => not text.is_empty())
    expect cells.size == 15 and cells[3..5] == [if anns_place == 1 { "1st" } else { "2nd" }, "57"]
    expect bo.open_tab("/").texts(css(".finished .badge")) == ["1st, {bos_total} points"]
  })
}

fn record_of(player: TestClient) -> List<(Played, Int, Int)> {
  player.send(Server.record.all()).map(it => (it.played, it.place, it.score))
}

test "a match's games are listed among the others, by when each ended" {
  play(() => {
    players = [joined("ann"), joined("bo")]
    id = in_first_break(players)
    wait(1s)
    finish_by_pushing(players, started(players[0], players[1..]))
    all_ready(players, id)
    expect record_of(players[0]).map(it => it.0) == [:single_game, :match_game(1, 2)]
    finish_by_pushing(players, id)
    expect record_of(players[0]).map(it => it.0)
      == [:whole_match, :match_game(2, 2), :single_game, :match_game(1, 2)]
  })
}
