import test_tabs { css }
import server/scenarios
import ../share/setup { Setup }
import ./account { joined }
import ./caves
import ./dealing { started }
import ./lobby { friday }
import ./main { play }
import ./results_page { play_on_warm, scores_on_warm }
import ./turns { best_ages_of }

with scenarios, test_tabs

test "the record adds up a person's finished games, and lists the last to end first" {
  play(() => {
    (ann, bo) = (joined("ann"), joined("bo"))
    tab = ann.open_tab("/record")
    hosted = started(ann, [copy bo], setup: Setup { ..friday, name: "Slow" })
    visited = started(bo, [copy ann], setup: Setup { ..friday, name: "Fast" })
    _ = started(ann, [copy bo])
    tab.reload()
    expect tab.is_visible("Nothing has been to market yet")

    play_on_warm(bo, ann, visited)
    play_on_warm(ann, bo, hosted)
    (mine_at_home, theirs_away) = scores_on_warm(ann, bo, hosted)
    (theirs_at_home, mine_away) = scores_on_warm(bo, ann, visited)
    won = [mine_at_home >= theirs_away, mine_away >= theirs_at_home]
    perfect = best_ages_of(ann, hosted).count(it => it == 3)
      + best_ages_of(ann, visited).count(it => it == 6)
    average = F64(mine_at_home + mine_away) / 8.0

    tab.reload()
    expect tab.texts(css(".stats dd"))
      == ["2", "{won.count(it => it)}", average.to_fixed(1), "{perfect}"]
    expect tab.texts(css(".row-link")) == ["Slow", "Fast"]
    cells = tab.texts(css("tbody td")).filter(text => not text.is_empty())
    expect cells[1] == "bo" and cells[3] == if won[0] { "1st" } else { "2nd" }
    expect cells[4] == "{mine_at_home}" and cells[9] == "{mine_away}"
    expect ann.send(Server.caves.mine()).size == 1
    expect joined("cy").send(Server.record.all()).is_empty()
  })
}

test "a game counts as a win only for whoever had the most points" {
  play(() => {
    (ann, bo) = (joined("ann"), joined("bo"))
    id = started(ann, [copy bo])
    play_on_warm(ann, bo, id)
    (anns, bos) = scores_on_warm(ann, bo, id)
    for (player, has_won) in [(ann, anns >= bos), (bo, bos >= anns)] {
      expect player.open_tab("/record").texts(css(".stats dd"))[1]
        == if has_won { "1" } else { "0" }
    }
  })
}
