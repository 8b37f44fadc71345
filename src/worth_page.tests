// What the cheeses on the racks are worth, through the page.
import test_tabs { BrowserTab, css }
import server/scenarios { TestClient, becomes_true, wait }
import ../share/setup { Setup }
import ./account { joined }
import ./breaks { all_ready, live_match }
import ./dealing { started, two_deals, usual_deal }
import ./finishing { finish_by_pushing }
import ./lobby { friday }
import ./main { play, play_dealt }
import ./order { as_joined, guest_first }
import ./turns { push_onto }

with scenarios, test_tabs

// Each piece on the racks, near end first, with its worth if it shows one.
fn pieces(tab: BrowserTab) -> List<Text> { tab.texts(css(".piece :is(.label, .worth)")) }

// A player's points, and then what they have on the racks if their line says.
fn line(tab: BrowserTab, seat: Int) -> List<Text> {
  tab.texts(css(".scores .seat-{seat} .score")) + tab.texts(css(".scores li.seat-{seat} .racked"))
}

// Pushes onto the warm rack, and gives open pages the time to follow.
fn push_in_turn(players: [TestClient], id: Str) {
  for player in players { push_onto(player, id, :warm) }
  wait(2s)
}

test "a player's figures follow each push and ageing, apart from their points" {
  play_dealt(guest_first, usual_deal, () => {
    (ann, bo) = (joined("ann"), joined("bo"))
    id = started(ann, [copy bo])
    (anns, bos) = (ann.open_tab("/caves/{id}"), bo.open_tab("/caves/{id}"))
    expect not bos.screen().contains("worth") and not bos.screen().contains("on the racks")

    push_in_turn([copy bo], id)
    expect pieces(bos) == ["Brie", "worth 7"]
    expect line(bos, 0) == ["0", "7 on the racks"] and line(bos, 1) == ["0"]
    push_in_turn([copy ann], id)
    expect pieces(bos) == ["Brie", "Brie", "worth 10"]
    push_in_turn([copy bo], id)
    expect pieces(bos) == ["Gouda", "worth 5", "Brie", "Brie", "worth 10"]
    expect line(bos, 0) == ["0", "15 on the racks"]

    push_in_turn([copy ann], id)
    expect line(bos, 0) == ["10", "8 on the racks"]
    expect pieces(anns) == ["Gouda", "worth 9", "Gouda", "Brie", "worth 10"]
    expect line(anns, 1) == ["0", "19 on the racks"]

    for _ in 0..3 { push_in_turn([copy bo, copy ann], id) }
    expect pieces(anns) == ["Crate", "Crate", "Comté", "worth 4"]
    expect line(anns, 1) == ["25", "4 on the racks"] and line(anns, 0) == ["24"]
    push_in_turn([copy bo], id)
    expect anns.texts(css(".standings b")) == ["29", "24"]
  })
}

test "a replay shows everyone's figures as they stood at each turn" {
  play_dealt(guest_first, usual_deal, () => {
    (ann, bo) = (joined("ann"), joined("bo"))
    id = started(ann, [copy bo])
    finish_by_pushing([copy bo, copy ann], id)
    tab = [ann, bo][each(0, 1)].open_tab("/caves/{id}")
    tab.click("Replay")
    tab.type("Turn", "6")
    expect pieces(tab) == ["Stilton", "worth 4", "Stilton", "worth 5", "Gouda", "worth 8"]
    expect line(tab, 0) == ["18", "5 on the racks"] and line(tab, 1) == ["10", "12 on the racks"]
    for turn in ["0", "11"] {
      tab.type("Turn", turn)
      expect not tab.screen().contains("on the racks")
    }
  })
}

// Bo's Brie stays alone on the warm rack, while everything else goes on the cool one.
fn play_round(bo: TestClient, ann: TestClient, id: Str, round: Int) {
  push_onto(bo, id, if round == 1 { :warm } else { :cool })
  push_onto(ann, id, :cool)
  wait(2s)
}

test "a cheese's worth falls to 0, and its owner's line then says so" {
  play_dealt(guest_first, usual_deal, () => {
    (ann, bo) = (joined("ann"), joined("bo"))
    id = started(ann, [copy bo])
    tab = bo.open_tab("/caves/{id}")
    for index, worth in [10, 7, 4, 1, 0] {
      play_round(bo, ann, id, index + 1)
      expect tab.texts(css(".rack-warm .worth")) == ["worth {worth}"]
    }

    expect tab.texts(css(".racked")) == ["0 on the racks"]
  })
}

test "a rival is shown a cheese's worth only once it's too old for any best age" {
  play_dealt(guest_first, usual_deal, () => {
    (ann, bo) = (joined("ann"), joined("bo"))
    id = started(ann, [copy bo], setup: Setup { ..friday, length: :long })
    tab = ann.open_tab("/caves/{id}")
    (worths, total) = (css(".piece:has(.seat-0) .worth"), css(".scores li.seat-0 .racked"))
    for round in 1..=7 {
      play_round(bo, ann, id, round)
      expect tab.count(worths) == 0 and tab.count(total) == 0
    }

    // The Brie is now aged 24. His line waits until his last cheese on the cool rack is sold.
    play_round(bo, ann, id, 8)
    expect tab.texts(worths) == ["worth 0"] and tab.count(total) == 0
    play_round(bo, ann, id, 9)
    expect tab.texts(total) == ["0 on the racks"]
  })
}

test "on one rack, both players see the worths at age 24, and only its owner the one at 21" {
  play_dealt(as_joined, List.filled(16, 12), () => {
    players = [joined("ann"), joined("bo")]
    id = started(players[0], players[1..], setup: Setup { ..friday, length: :long })
    for turn in 0..16 {
      push_onto(players[turn % 2], id, if turn < 3 { :warm } else { :cool })
    }

    [anns, bos] = players.map(player => player.open_tab("/caves/{id}")) else never
    (on_warm, forecast) = (css(".rack-warm :is(.label, .worth)"), css(".rack-warm .forecast"))
    expect anns.texts(on_warm) == ["Gouda", "worth 1", "Brie", "worth 0", "Brie", "worth 0"]
    expect bos.texts(on_warm) == ["Gouda", "Brie", "worth 0", "Brie", "worth 0"]
    expect anns.texts(forecast) == ["Next push sells your Brie for 0 points"]
    expect bos.texts(forecast) == ["Next push sells ann's Brie at age 24"]
  })
}

test "each game of a match has figures of its own, which its totals leave out" {
  play_dealt(guest_first, two_deals(usual_deal, [6, 6, 7, 5, 3, 4, 7, 10]), () => {
    (ann, bo) = (joined("ann"), joined("bo"))
    id = started(ann, [copy bo], setup: live_match)
    tab = ann.open_tab("/caves/{id}")
    finish_by_pushing([copy bo, copy ann], id)
    all_ready([copy bo, copy ann], id)
    expect becomes_true(5s, () => tab.is_visible("Game 2 of 2"))
    expect line(tab, 0) == ["0"] and line(tab, 1) == ["0"]

    push_in_turn([copy ann, copy bo, copy ann, copy bo], id)
    expect line(tab, 1) == ["10", "9 on the racks"] and line(tab, 0) == ["0"]
    expect tab.texts(css(".match-table tbody b")) == ["24", "39"]

    // The first game's replay has its own best ages, and not those of the game in play.
    tab.click("Game 1")
    tab.click("Replay")
    tab.type("Turn", "4")
    expect line(tab, 0) == ["10", "8 on the racks"] and line(tab, 1) == ["0", "19 on the racks"]
  })
}

test "how to play explains worth, and its example shows the reader's own" {
  play(() => {
    tab = joined("ann").open_tab("/rules")
    expect tab.has_text(css(".rules"), "A cheese's worth is what it would earn if it were sold now")
    expect tab.texts(css(".worth")) == ["worth 7", "worth 8", "worth 6"]
  })
}
