// Playing a game, through the page.
import test_tabs { BrowserTab, css }
import server/scenarios { becomes_true, wait }
import ../share/setup { Setup }
import ./account { joined }
import ./dealing { started, table_of }
import ./lobby { friday, gathered }
import ./main { play }
import ./turns { best_ages_of, push_onto }

with scenarios, test_tabs

fn pick(tab: BrowserTab, variety: Str) { tab.click(css(".hand .variety", text: variety)) }

fn shelf(tab: BrowserTab, rack: Str) -> List<Text> {
  tab.texts(css(".rack-{rack} .piece .sr-only"))
}

test "the host starts the game, and each push shows on both screens" {
  play(() => {
    (ann, bo) = (joined("ann"), joined("bo"))
    id = gathered(ann, [copy bo])
    (anns, bos) = (ann.open_tab("/caves/{id}"), bo.open_tab("/caves/{id}"))
    anns.click("Start the game")
    expect anns.is_visible("Your turn. Pick a cheese from your hand.")
    expect anns.is_disabled("Push onto the Mild rack")
    expect becomes_true(5s, () => bos.is_visible("Waiting for ann"))
    pick(bos, "Comté")
    expect bos.is_disabled("Push onto the Mild rack")

    pick(anns, "Gouda")
    anns.click("Push onto the Mild rack")
    expect shelf(anns, "mild") == ["your Gouda, age 0"] and anns.count(css(".hand button")) == 3
    expect becomes_true(5s, () => bos.is_visible("Your turn. Push your Comté onto a rack."))
    bos.click("Push onto the Mild rack")
    expect shelf(bos, "mild") == ["your Comté, age 2", "ann's Gouda, age 2"]
    expect bos.texts(css(".wheel b")) == ["2", "2"]
    expect bos.texts(css(".forecast")) == ["Room for 3 more", "Room for 1 more", "Room for 3 more"]
  })
}

test "best ages and the points at stake are shown to a cheese's owner alone" {
  play(() => {
    (ann, bo) = (joined("ann"), joined("bo"))
    id = started(ann, [copy bo])
    for player in [copy ann, copy bo, copy ann] { push_onto(player, id, :warm) }
    (anns, bos) = (ann.open_tab("/caves/{id}"), bo.open_tab("/caves/{id}"))
    ([brie, gouda, stilton, comte], bos_brie) =
      (best_ages_of(ann, id), best_ages_of(bo, id)[0]) else never

    expect anns.is_visible("Stilton, best at {stilton}")
      and anns.is_visible("Comté, best at {comte}")
    expect anns.texts(css(".tag")) == ["best {gouda}", "best {brie}"]
    expect bos.texts(css(".tag")) == ["best {bos_brie}"]
    expect anns.has_text(
      css(".rack-warm .forecast"),
      "Next push sells your Brie for {13 - brie} point",
    )
    expect bos.is_visible("Next push sells ann's Brie at age 3")

    pick(bos, "Gouda")
    bos.click("Push onto the Warm rack")
    expect shelf(bos, "warm") == ["your Gouda, age 3", "ann's Gouda, age 3", "your Brie, age 6"]
    expect bos.texts(css(".rack-warm .earned")) == ["+{13 - brie}"]
      and bos.count(css(".earned")) == 1
  })
}

test "a rack is drawn near end first, in its owners' colors, with its latest sale" {
  play(() => {
    (ann, bo) = (joined("ann"), joined("bo"))
    id = started(ann, [copy bo])
    for turn in 0..5 {
      push_onto(if turn % 2 == 0 { ann } else { bo }, id, :warm)
    }

    tab = ann.open_tab("/caves/{id}")

    expect shelf(tab, "warm") == ["your Stilton, age 0", "bo's Gouda, age 3", "your Gouda, age 3"]
    expect tab.texts(css(".piece:has(.wheel.seat-1) .label")) == ["Gouda"]
    lefts = tab.bounding_boxes(css(".piece")).map(box => box.x)
    expect lefts[0] < lefts[1] and lefts[1] < lefts[2]
    expect tab.name_of(css(".sold")).starts_with("Last sold: bo's Brie")
  })
}

test "a player's own cheese is marked when it's at its best, and when it's past it" {
  play(() => {
    (ann, bo) = (joined("ann"), joined("bo"))
    id = started(ann, [copy bo], setup: Setup { ..friday, length: :long })
    (tab, best) = (ann.open_tab("/caves/{id}"), best_ages_of(ann, id)[0])

    // Ann's Brie stays alone on the warm rack, while everything else goes on the cool one.
    for round in 1..=5 {
      push_onto(ann, id, if round == 1 { :warm } else { :cool })
      push_onto(bo, id, :cool)
      tab.reload()
      expect tab.count(css(".rack-warm .tag.perfect")) == if round * 3 == best { 1 } else { 0 }
      expect tab.count(css(".rack-warm .tag.past")) == if round * 3 > best { 1 } else { 0 }
    }
  })
}

test "the scores and the journal credit a sale to the cheese's owner, and not to who pushed" {
  play(() => {
    (ann, bo) = (joined("ann"), joined("bo"))
    id = started(ann, [copy bo])
    for player in [copy ann, copy bo, copy ann, copy bo] { push_onto(player, id, :warm) }
    push_onto(ann, id, :cool)
    (tab, brie) = (bo.open_tab("/caves/{id}"), best_ages_of(ann, id)[0])

    expect tab.is_visible("Round 3 of 4")
    expect tab.texts(css(".score")) == ["{13 - brie}", "0"]
    expect tab.texts(css(".scores small")) == ["1 in hand · 1 sold", "2 in hand · 0 sold"]
    expect tab.texts(css(".scores [aria-current] .seat-name")) == ["bo (you)"]
    expect tab.texts(css(".pushed")) == [
      "ann pushed Stilton onto Cool",
      "You pushed Gouda onto Warm",
      "ann pushed Gouda onto Warm",
      "You pushed Brie onto Warm",
      "ann pushed Brie onto Warm",
    ]
    expect tab.texts(css(".sale span")) == ["Sold ann's Brie at age 3, best at {brie}"]
    expect tab.texts(css(".sale b")) == ["+{13 - brie}"]
  })
}

test "with an empty hand, a crate can only go onto a rack that has cheese" {
  play(() => {
    (ann, bo) = (joined("ann"), joined("bo"))
    id = started(ann, [copy bo])
    for _ in 0..4 {
      push_onto(ann, id, :cool)
      push_onto(bo, id, :warm)
    }

    tab = ann.open_tab("/caves/{id}")
    expect tab.is_visible("Your turn. Push a crate onto a rack that has cheese.")
    expect tab.is_visible("Clearing the racks")
    expect tab.is_disabled("Push onto the Mild rack")
    tab.click("Push onto the Warm rack")
    expect tab.texts(css(".rack-warm .label")) == ["Crate", "Comté", "Stilton"]
  })
}

test "a rack that's full of crates says so, and takes no more" {
  play(() => {
    players = [joined("ann"), joined("bo")]
    (bo, id) = (players[1], started(players[0], players[1..]))
    for turn in 0..11 {
      push_onto(players[turn % 2], id, if turn == 0 { :cool } else { :warm })
    }

    tab = bo.open_tab("/caves/{id}")
    expect tab.texts(css(".forecast"))
      == ["Room for 2 more", "Room for 3 more", "Next push drops a crate"]
    expect ["Cool", "Mild", "Warm"].map(rack => tab.is_enabled("Push onto the {rack} rack"))
      == [true, false, false]
    expect push_onto(bo, id, :warm) fails e
      and e.message == "That rack has no cheese left. Push your crate onto one that has."
  })
}

test "all through a game, the push that's saved is the one that was picked" {
  set_time_limit(2m)
  play(() => {
    (ann, bo) = (joined("ann"), joined("bo"))
    id = started(ann, [copy bo])
    tabs = [ann.open_tab("/caves/{id}"), bo.open_tab("/caves/{id}")]
    loop {
      game = table_of(ann, id).game
      if game.is_over() { break }
      (turn, moves) = (game.turns.size, game.legal_moves())
      (tab, move) = (tabs[turn % 2], moves[turn * 7 % moves.size])
      expect becomes_true(5s, () => tab.has_text(css(".prompt"), "Your turn"))
      if move.load is :cheese(cheese) { pick(tab, cheese.variety.title) }
      tab.click("Push onto the {move.rack.title} rack")
      expect table_of(ann, id).game.turns[turn].move == move
    }
  })
}

test "a push is made once, whatever the network does" {
  play(() => {
    ann = joined("ann")
    id = started(ann, [joined("bo")])
    tab = ann.open_tab("/caves/{id}")
    pick(tab, "Brie")
    tab.set_network(each(:lost_request(1), :lost_reply(1), :repeat(5s)))
    tab.click("Push onto the Cool rack")
    wait(45s)
    expect table_of(ann, id).game.turns.size == 1
    expect tab.is_visible("Waiting for bo") and not tab.has_text(css("body"), "moved on")
  })
}

test "a push that arrives after the same player's from another device is explained" {
  play(() => {
    ann = joined("ann")
    id = started(ann, [joined("bo")])
    tab = ann.open_tab("/caves/{id}")
    pick(tab, "Gouda")
    tab.set_network(:late_request(2s))
    tab.click("Push onto the Cool rack")
    push_onto(ann, id, :warm)
    expect becomes_true(
      10s,
      () => tab.has_text(css("body"), "The game has moved on since you saw it"),
    )
    expect table_of(ann, id).game.cool.is_empty()
  })
}
