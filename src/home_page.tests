import test_tabs { css, open_tab }
import server/scenarios { becomes_true, wait }
import ../share/setup { Setup }
import ./account { join_by_form, joined }
import ./dealing { started }
import ./lobby { friday, gathered }
import ./main { play }
import ./results_page { play_on_warm, scores_on_warm }
import ./turns { push_onto }

test "a newcomer opens a cave, which needs a name" with scenarios, test_tabs {
  play(() => {
    tab = open_tab("/")
    join_by_form(tab, "ann")
    expect tab.is_visible("You aren't in a cave right now")
    tab.type("Cave name", " ")
    tab.click("Open the cave")
    expect tab.is_visible("Enter a name of up to 40 characters.")
    tab.type("Cave name", "Friday")
    tab.click("Open the cave")
    tab.visit("/")
    expect tab.texts(css(".cave-card h3")) == ["Friday"]
  })
}

test "signing out clears every tab" with scenarios, test_tabs {
  play(() => {
    tab = open_tab("/")
    join_by_form(tab, "ann")
    open_tab("/").click("Sign out")
    expect tab.is_visible("Sign in") and not tab.is_visible("Your caves")
  })
}

test "the caves where it's your turn come first, and the list follows the game"
    with scenarios, test_tabs {
  play(() => {
    (ann, bo) = (joined("ann"), joined("bo"))
    mine = started(ann, [copy bo], setup: Setup { ..friday, name: "Mine" })
    _ = started(bo, [copy ann], setup: Setup { ..friday, name: "Theirs" })
    _ = gathered(ann, [], setup: Setup { ..friday, name: "New" })
    tab = ann.open_tab("/")
    expect tab.texts(css(".cave-card h3")) == ["Mine", "New", "Theirs"]
    expect tab.texts(css(".cave-card .badge")) == ["Your turn", "Not started", "Waiting for bo"]
    expect tab.title() == "Your turn · The Cheese Cave"

    push_onto(ann, mine, :cool)
    expect becomes_true(5s, () => tab.texts(css(".cave-card h3")) == ["New", "Theirs", "Mine"])
    expect tab.title() == "The Cheese Cave"
  })
}

test "the last three games to finish are listed with their results" with scenarios, test_tabs {
  play(() => {
    (ann, bo) = (joined("ann"), joined("bo"))
    ids = ["A", "B", "C", "D"].map(name => started(ann, [copy bo], setup: Setup { ..friday, name }))
    for id in ids { play_on_warm(ann, bo, id) }
    (anns, bos) = scores_on_warm(ann, bo, ids[3])
    tab = bo.open_tab("/")
    expect tab.texts(css(".finished h3")) == ["D", "C", "B"]
    expect tab.texts(css(".finished .badge"))[0]
      == "{if bos >= anns { "1st" } else { "2nd" }}, {bos} points"
  })
}

test "one press starts a game against the computer" with scenarios, test_tabs {
  play(() => {
    tab = joined("ann").open_tab("/")
    tab.click("Play the computer")
    expect tab.texts(css(".seat-name")) == ["ann (you)", "Pip", "Nibbles"]
    expect tab.title() == "Your turn · Practice"
    tab.click(css(".hand .variety", text: "Brie"))
    tab.click("Push onto the Cool rack")
    expect tab.title() == "Practice"
    wait(10s)
    expect tab.is_visible("Round 2 of 4") and tab.count(css(".piece")) == 3
  })
}

test "a visitor can read the rules, and their example matches its picture"
    with scenarios, test_tabs {
  play(() => {
    expect open_tab("/rules", browser: "phone").is_visible("Sell at the right time")
    tab = joined("ann").open_tab("/rules")
    expect tab.is_visible("Next push sells Bo's Brie at age 9")
    expect tab.texts(css(".rack-mild .piece .sr-only"))
      == ["Bo's Stilton, age 2", "your Brie, age 6"]
  })
}
