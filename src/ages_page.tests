// Every move depends on the cheeses' ages, so they have to show on any screen. A page test can't
// enlarge the text, so test/large_text.py does that.
import test_tabs { BrowserTab, css }
import server/scenarios { TestClient, wait }
import ../share/game { PlayerCount }
import ../share/rack { Rack }
import ../share/setup { Setup }
import ./account { joined_as }
import ./dealing { started }
import ./finishing { finish_by_pushing }
import ./lobby { friday }
import ./main { play, play_dealt }
import ./order { as_joined }
import ./turns { push_onto }

with scenarios, test_tabs

// The last two are a phone of 390 pixels, zoomed to 150% and 200%.
const widths = [390, 320, 260, 195]

fn expect_clear_ages(tab: BrowserTab, width: Int) {
  tab.resize(width, 800)
  wait(1s)
  ages = tab.bounding_boxes(css(".wheel b"))
  badges = tab.bounding_boxes(css(".wheel .token"))
  covers = tab.bounding_boxes(
    css(".rack :is(.token, .tag, .earned, .worth, .label, .basket, .heading, .push)")
  )
  expect ages.all(age => not covers.any(cover => cover.overlaps(age)))
  expect ages.all(age => ages.count(other => other.overlaps(age)) == 1)
  expect badges.all(badge => badges.count(other => other.overlaps(badge)) == 1)
  expect tab.bounding_boxes(css(".wheel .symbol svg")).count(it => it.width >= 4.0) == ages.size
  expect not tab.overflows_horizontally(css("html"))
}

// These fill every rack, and sell a cheese at 12 from the warm one.
fn crowding_pushes(players: Int) -> List<Rack> {
  room = players + 1
  early = List.filled(room, Rack.warm) + List.filled(room, Rack.mild)
  early + List.filled(2 * players - 2, Rack.cool) + [Rack.warm, :cool, :cool]
}

fn in_crowded_cave(count: Int, scene: fn([TestClient], Text)) {
  play_dealt(as_joined, List.filled(40, 12), () => {
    players = List.filled_by(count, seat => joined_as("Wilhelmina", user: "w{seat}"))
    id = started(players[0], players[1..], setup: Setup { ..friday, length: :long })
    for turn, rack in crowding_pushes(count) { push_onto(players[turn % count], id, rack) }
    scene(players, id)
  })
}

fn open_replay(players: [TestClient], id: Str) -> BrowserTab {
  finish_by_pushing(players, id)
  tab = players[0].open_tab("/caves/{id}")
  tab.click("Replay")
  tab.type("Turn", "{crowding_pushes(players.size).size}")
  tab
}

test "on a narrow or zoomed phone, every age shows whole, in a game and in its replay" {
  set_time_limit(2m)
  in_crowded_cave(each(2, 3, 5), (players, id) => {
    tab = players[0].open_tab("/caves/{id}")
    expect tab.count(css(".piece")) == 3 * (players.size + 1)
    expect tab.texts(css(".rack-warm .sold :is(b, .earned)")) == ["12", "+10"]
    for width in widths { expect_clear_ages(tab, width) }
    tab.close()

    replay = open_replay(players, id)
    for width in widths { expect_clear_ages(replay, width) }
  })
}

test "so does every age in the example in How to play, for a player and for a visitor" {
  play(() => {
    for tab in [
      joined_as("Ann").open_tab("/rules"),
      test_tabs.open_tab("/rules", browser: "phone"),
    ] {
      for width in widths { expect_clear_ages(tab, width) }
    }
  })
}

type Width = Int where 195 <= it <= 1280

test "at any width from 195 pixels, and for any number of players, nothing covers an age" (
  count: PlayerCount,
  some_widths: (Width, Width, Width),
) {
  set_time_limit(2m)
  in_crowded_cave(count, (players, id) => {
    tab = players[0].open_tab("/caves/{id}")
    for width in [some_widths.0, some_widths.1, some_widths.2] { expect_clear_ages(tab, width) }
  })
}
