import test_tabs { css, open_tab }
import server/scenarios { becomes_true, wait }
import ../share/setup { Setup }
import ./account { join_by_form, joined }
import ./dealing { started, table_of }
import ./finishing { finish_by_pushing, scores_on_warm }
import ./lobby { friday, gathered }
import ./main { play, play_dealt }
import ./order { nibbles_ann_pip }
import ./turns { push_onto }
import ./caves

test "a newcomer opens a cave, which needs a name" with scenarios, test_tabs {
  play(() => {
    tab = open_tab("/")
    join_by_form(tab, "ann")
    expect tab.is_visible("You aren't in a cave right now")
    tab.type("Cave name", " ")
    tab.click("Open the cave")
    expect tab.is_visible("Enter a name of up to 40 characters.")
    tab.type("Cave name", "Friday")
    tab.click("Open the cave")
    tab.visit("/")
    expect tab.texts(css(".cave-card h3")) == ["Friday"]
  })
}

test "signing out clears every tab" with scenarios, test_tabs {
  play(() => {
    tab = open_tab("/")
    join_by_form(tab, "ann")
    open_tab("/").click("Sign out")
    expect tab.is_visible("Sign in") and not tab.is_visible("Your caves")
  })
}

test "the caves where it's your turn come first, and the list follows the game"
    with scenarios, test_tabs {
  play(() => {
    (ann, bo) = (joined("ann"), joined("bo"))
    mine = started(ann, [copy bo], setup: Setup { ..friday, name: "Mine" })
    _ = started(bo, [copy ann], setup: Setup { ..friday, name: "Theirs" })
    _ = gathered(ann, [], setup: Setup { ..friday, name: "New" })
    tab = ann.open_tab("/")
    expect tab.texts(css(".cave-card h3")) == ["Mine", "New", "Theirs"]
    expect tab.texts(css(".cave-card .badge")) == ["Your turn", "Not started", "Waiting for bo"]

    push_onto(ann, mine, :cool)
    expect becomes_true(5s, () => tab.texts(css(".cave-card h3")) == ["New", "Theirs", "Mine"])
  })
}

test "the last three games to finish are listed with their results" with scenarios, test_tabs {
  play(() => {
    (ann, bo) = (joined("ann"), joined("bo"))
    ids = ["A", "B", "C", "D"].map(name => started(ann, [copy bo], setup: Setup { ..friday, name }))
    for id in ids { finish_by_pushing([copy ann, copy bo], id) }
    (anns, bos) = scores_on_warm(ann, bo, ids[3])
    tab = bo.open_tab("/")
    expect tab.texts(css(".finished h3")) == ["D", "C", "B"]
    expect tab.texts(css(".finished .badge"))[0]
      == "{if bos >= anns { "1st" } else { "2nd" }}, {bos} points"
  })
}

test "one press starts a game against the computer" with scenarios, test_tabs {
  play(() => {
    tab = joined("ann").open_tab("/")
    tab.click("Play the computer")
    expect tab.texts(css(".seat-name")) == ["ann (you)", "Pip", "Nibbles"]
    tab.click(css(".hand .variety", text: "Brie"))
    tab.click("Push onto the Cool rack")
    wait(10s)
    expect tab.is_visible("Round 2 of 4") and tab.count(css(".piece")) == 3
  })
}

test "a practice game follows its draw, when that puts a computer player first"
    with scenarios, test_tabs {
  play_dealt(nibbles_ann_pip, [3, 3, 3, 3, 5, 6, 7, 8, 12, 12, 12, 12], () => {
    ann = joined("ann")
    tab = ann.open_tab("/")
    tab.click("Play the computer")
    id = ann.send(Server.caves.mine())[0].id
    expect tab.texts(css(".scores .seat-name")) == ["Nibbles", "ann (you)", "Pip"]
    expect tab.texts(css(".journal p"))[0] == "Order of play: Nibbles, ann, Pip"
    expect table_of(ann, id).secrets.map(secret => Int(secret.best_age)) == [5, 6, 7, 8]
    expect tab.is_visible("Brie, best at 5") and tab.count(css(".hand button")) == 4

    wait(1s)
    expect tab.is_visible("Waiting for Nibbles")
    expect becomes_true(1500ms, () => table_of(ann, id).game.turns.size == 1)
    expect table_of(ann, id).deadline is some(deadline) and deadline > Clock.now() + 24h - 1s
    expect becomes_true(5s, () => tab.is_visible("Your turn. Pick a cheese from your hand."))
    tab.click(css(".hand .variety", text: "Brie"))
    tab.click("Push onto the Cool rack")
    expect tab.texts(css(".piece .wheel b")) == ["0", "0"]
    expect becomes_true(4s, () => tab.is_visible("Round 2 of 4"))
    expect tab.texts(css(".pushed"))[0].starts_with("Pip pushed")
    expect tab.texts(css(".rack-cool .piece .sr-only")).has("your Brie, age 1")
    expect tab.texts(css(".tag")) == ["best 5"]
  })
}

test "a visitor can read the rules, and their example matches its picture"
    with scenarios, test_tabs {
  play(() => {
    expect open_tab("/rules", browser: "phone").is_visible("Sell at the right time")
    tab = joined("ann").open_tab("/rules")
    expect tab.has_text(css(".rules"), "The order of play is drawn when the game starts.")
    expect tab.has_text(css(".rules"), "A match has one game for each player")
    expect tab.is_visible("Next push sells Bo's Brie at age 9")
    expect tab.texts(css(".rack-mild .piece .sr-only"))
      == ["Bo's Stilton, age 2", "your Brie, age 6"]
  })
}
