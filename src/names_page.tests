// A person chooses their own name, and it's drawn on other people's screens.
import test_tabs { css }
import server/scenarios
import ./account { joined, joined_as }
import ./dealing { started }
import ./main { play }
import ./turns { push_onto }

with scenarios, test_tabs

test "a rival's name can't make the rest of a sentence read backwards" {
  play(() => {
    (eve, bo) = (joined_as("Eve\u{202e}"), joined("bo"))
    id = started(eve, [copy bo])
    for player in [copy eve, copy bo, copy eve] { push_onto(player, id, :warm) }
    tab = bo.open_tab("/caves/{id}")
    expect tab.texts(css(".rack-warm .forecast")) == ["Next push sells Eve's Brie at age 3"]
  })
}

test "a phone still fits the game while it's waiting for someone with a long name" {
  play(() => {
    (eve, bo) = (joined_as("W".repeat(100)), joined("bo"))
    tab = bo.open_tab("/caves/{started(eve, [copy bo])}")
    tab.resize(390, 800)
    expect not tab.overflows_horizontally(css("html"))
  })
}
