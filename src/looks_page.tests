// Telling players and cheeses apart, even on a phone.
import test_tabs { BrowserTab, css }
import server/scenarios { TestClient, wait }
import ../share/cheese { Variety }
import ../share/rack { Rack }
import ../share/setup { Setup }
import ./account { joined, joined_as }
import ./breaks { all_ready, in_first_break, live_match }
import ./dealing { started, usual_deal }
import ./finishing { finish_by_pushing }
import ./lobby { friday }
import ./main { play, play_dealt }
import ./order { as_joined }
import ./turns { push_onto }

with scenarios, test_tabs

fn five_bs() -> List<TestClient> {
  names = ["Bo", "Bartholomew", "Beatrice", "Bo", "Bo"]
  List.filled_by(5, seat => joined_as(names[seat], user: "b{seat}"))
}

fn on_a_phone(player: TestClient, id: Str) -> BrowserTab {
  tab = player.open_tab("/caves/{id}")
  tab.resize(390, 800)
  wait(1s)
  tab
}

// What's drawn for the symbol on the badge inside this element.
fn symbol_in(tab: BrowserTab, selector: Str) -> Text? {
  tab.attribute(css("{selector} .symbol svg > :first-child"), "d")
}

test "with five players on a phone, badges differ and are large, and cheeses' names stay apart" {
  set_time_limit(2m)
  play(() => {
    players = five_bs()
    id = started(players[0], players[1..], setup: Setup { ..friday, length: :classic })
    for turn in 0..25 {
      push_onto(players[turn % 5], id, if turn < 20 { :cool } else { :warm })
    }

    tab = on_a_phone(players[0], id)

    on_cheeses = List.filled_by(5, seat => symbol_in(tab, ".rack-warm .wheel.seat-{seat}"))
    expect Set.of(on_cheeses).size == 5
    expect on_cheeses == List.filled_by(5, seat => symbol_in(tab, ".scores li.seat-{seat}"))
    expect tab.bounding_boxes(css(".piece .token"))
      .all(it => it.height >= 18.0 and it.width >= 30.0)

    labels = css(".rack-warm .label")
    expect tab.texts(labels) == List.filled(5, Text("Cheddar"))
    boxes = tab.bounding_boxes(labels)
    for index in 1..5 {
      expect boxes[index].x - boxes[index - 1].x - boxes[index - 1].width >= 6.0
    }
  })
}

// Every worth is in full size and on the screen, and is clear of the others and of all else.
fn expect_clear_worths(tab: BrowserTab, count: Int) {
  wait(1s)  // The pieces slide into place.
  worths = tab.bounding_boxes(css(".worth"))
  others =
    tab.bounding_boxes(css(".rack :is(.wheel, .token, .label, .tag, .heading, .market, .push)"))
  expect worths.size == count and not tab.overflows_horizontally(css("html"))
  for worth in worths {
    expect worth.width >= 38.0 and worth.x >= 16.0 and worth.x + worth.width <= 390.0 - 16.0
    expect worths.count(other => other.overlaps(worth)) == 1
    expect not others.any(other => other.overlaps(worth))
  }

  totals = tab.bounding_boxes(css(".racked"))
  beside = tab.bounding_boxes(css(".scores :is(.token, .seat-name, small, .score)"))
  expect totals.all(total => total.height < 20.0 and not beside.any(it => it.overlaps(total)))
}

test "on a phone with full racks, the worths cover nothing, in a game or its replay" {
  set_time_limit(2m)

  // With these best ages, a whole round's cheeses on the warm rack are "worth 10", side by side.
  play_dealt(as_joined, List.filled(40, 3), () => {
    players = five_bs()[..each(3, 5)]
    id = started(players[0], players[1..], setup: Setup { ..friday, length: :classic })
    room = players.size + 1
    for turn in 0..3 * room {
      push_onto(players[turn % players.size], id, Rack.all[turn / room])
    }

    tab = on_a_phone(players[0], id)
    expect_clear_worths(tab, 4)
    finish_by_pushing(players, id)
    tab.reload()
    tab.click("Replay")
    tab.type("Turn", "{3 * room}")
    expect_clear_worths(tab, 3 * room)
  })
}

test "a five-player match's table fits a phone, with every name and number in full" {
  set_time_limit(2m)
  play(() => {
    players = five_bs()
    id = started(players[0], players[1..], setup: live_match)
    for number in 1..=5 {
      finish_by_pushing(players, id)
      if number < 5 { all_ready(players, id) }
    }

    // Bartholomew's own page has to fit "(you)" as well.
    for viewer in players[..2] {
      tab = on_a_phone(viewer, id)
      totals = tab.bounding_boxes(css(".match-table tbody b"))
      expect totals.size == 5 and totals.all(box => box.x + box.width < 390.0 - 16.0)
      expect not tab.overflows_horizontally(css(".match-table .player:has(.seat-1) bdi"))
      expect not tab.overflows_horizontally(css(".match-table .player"))
      expect not tab.overflows_horizontally(css("html"))
    }
  })
}

test "two players with one name can tell which they are, and whose each sale was" {
  set_time_limit(2m)
  play_dealt(as_joined, usual_deal, () => {
    players = [joined_as("Bo", user: "b0"), joined_as("Bo", user: "b1")]
    (id, me) = (in_first_break(players), each(0, 1))
    tab = on_a_phone(players[me], id)
    for seat in 0..2 {
      name: Text = if seat == me { "Bo (you)" } else { "Bo" }
      expect tab.texts(css(".standings li:has(.seat-{seat}) .seat-name")) == [name]
      expect tab.texts(css(".match-table .player:has(.seat-{seat}) .who")) == [name]
    }

    // They push out each other's cheeses, which are told apart here by their best ages.
    tab.resize(1280, 2000)
    for owner, best_ages in ["3 5 8 12", "6 4 9 12"] {
      rows = "tr:has(td:nth-child(2) .seat-{owner}):has(td:nth-child(4) .seat-{1 - owner})"
      expect tab.texts(css("{rows} td:nth-child(6)")).join(" ") == best_ages
    }
  })
}

test "a break's heading keeps the game's number beside the word, however long the winner's name" {
  set_time_limit(2m)
  play_dealt(as_joined, [3, 3, 3, 3, 12, 12, 12, 12], () => {
    players = [joined_as(each("Ann", "Beatrice", "Bartholomew")), joined("bo")]
    tab = on_a_phone(players[1], in_first_break(players))
    expect tab.texts(css(".verdict .contest")) == ["game 1"]
    for width in 320..=420 by 10 {
      tab.resize(width, 800)
      expect tab.bounding_box(css(".verdict .contest")).height < 45.0
    }
  })
}

test "each variety in the hand has a picture of its own, on a phone too" {
  play(() => {
    ann = joined("ann")
    tab = on_a_phone(ann, started(ann, [joined("bo")], setup: Setup { ..friday, length: :long }))
    var pictures = Set<List<u8>>()
    for variety in Variety.all {
      picture = css(".hand [aria-label^='{variety.title},'] img")
      expect tab.bounding_box(picture).width >= 30.0
      reply = ann.get(tab.attribute(picture, "src") else panic("it has a source"))
      expect reply.status() == 200 and reply.contains("<svg")
      pictures.add(reply.body)
    }

    expect pictures.size == 8
  })
}
