// The end of a game, through the page.
import test_tabs { css }
import server/scenarios { becomes_true }
import ./account { joined }
import ./dealing { started, usual_deal }
import ./finishing { finish_by_pushing, scores_on_warm }
import ./main { play, play_dealt }
import ./order { guest_first }
import ./turns { best_ages_of }

with scenarios, test_tabs

test "the last push brings up the standings and every sale" {
  play(() => {
    (ann, bo) = (joined("ann"), joined("bo"))
    id = started(ann, [copy bo])
    tab = ann.open_tab("/caves/{id}")
    finish_by_pushing([copy ann, copy bo], id)
    expect becomes_true(5s, () => tab.is_visible("Every sale"))

    (anns, bos) = scores_on_warm(ann, bo, id)
    expect tab.texts(css(".standings b")) == ["{max(anns, bos)}", "{min(anns, bos)}"]
    expect tab.texts(css(".standings .seat-name"))[0]
      == if anns >= bos { "ann (you)" } else { "bo" }
    expect tab.texts(css(".place")) == ["1st", if anns == bos { "1st" } else { "2nd" }]

    (brie, comte) = (best_ages_of(ann, id)[0], best_ages_of(bo, id)[3])
    cells = tab.texts(css("tbody td")).filter(text => not text.is_empty())
    expect cells.size == 8 * 7

    // Each name comes after the initial on its badge.
    expect cells[..7] == ["Brie", "A ann", "Warm", "B bo", "3", "{brie}", "{13 - brie}"]
    expect cells[49..]
      == ["Comté", "B bo", "Warm", "A ann", "6", "{comte}", "{10 - (comte - 6).abs()}"]
  })
}

test "the replay shows an earlier turn, with everyone's best ages" {
  play(() => {
    (ann, bo) = (joined("ann"), joined("bo"))
    id = started(ann, [copy bo])
    finish_by_pushing([copy ann, copy bo], id)
    tab = bo.open_tab("/caves/{id}")
    tab.click("Replay")
    tab.click("Next turn")
    expect tab.is_visible("Turn 2 of 11") and tab.texts(css(".score")) == ["0", "0"]
    expect tab.texts(css(".piece .sr-only")) == ["your Brie, age 3", "ann's Brie, age 3"]
    expect tab.texts(css(".tag"))
      == ["best {best_ages_of(bo, id)[0]}", "best {best_ages_of(ann, id)[0]}"]

    tab.type("Turn", "11")
    (anns, bos) = scores_on_warm(ann, bo, id)
    expect tab.texts(css(".score")) == ["{anns}", "{bos}"] and tab.is_disabled("Next turn")
  })
}

test "the standings go by points, and the replay lists the players as they were drawn" {
  play_dealt(guest_first, usual_deal, () => {
    (ann, bo) = (joined("ann"), joined("bo"))
    id = started(ann, [copy bo])
    finish_by_pushing([copy bo, copy ann], id)
    tab = ann.open_tab("/caves/{id}")
    expect tab.is_visible("You win with 29 points!")
    expect tab.texts(css(".standings .seat-name")) == ["ann (you)", "bo"]
    tab.click("Replay")
    tab.type("Turn", "11")
    expect tab.texts(css(".scores .seat-name")) == ["bo", "ann (you)"]
    expect tab.texts(css(".score")) == ["24", "29"]
    expect tab.texts(css(".journal p"))[0] == "Order of play: bo, ann"
  })
}
