// Playing a match, through the page.
import test_tabs { BrowserTab, css }
import server/scenarios { becomes_true, wait }
import ./account { joined }
import ./breaks { all_ready, in_first_break, live_match }
import ./dealing { started, starting, table_of, two_deals, usual_deal }
import ./finishing { finish_by_pushing }
import ./lobby { code_of, gathered }
import ./main { play, play_dealt, play_drawn }
import ./order { guest_first, nibbles_ann_pip }
import ./stand_in
import ./turns { push_onto }
import ./caves

with scenarios, test_tabs

// Each player's points in each game, and then their total.
fn points_in(tab: BrowserTab) -> List<Text> {
  tab.texts(css(".match-table tbody td:not(:first-child)")).filter(text => not text.is_empty())
}

fn listed(tab: BrowserTab, label: Str) -> List<Text> {
  tab.texts(css("[aria-label='{label}'] .seat-name"))
}

test "a host gets one game unless they choose a match, and the room and the invitation say which" {
  play(() => {
    (ann, is_match) = (joined("ann"), each(false, true))
    tab = ann.open_tab("/")
    tab.type("Cave name", "Friday")
    if is_match { tab.type("Games", "whole_match") }
    tab.click("Open the cave")

    said: Str = if is_match { "A match: everyone goes first once" } else { "One game" }
    code = code_of(ann, ann.send(Server.caves.mine())[0].id)
    expect tab.is_visible(said) and joined("bo").open_tab("/join/{code}").is_visible(said)
    tab.click("Add a computer player")
    tab.click(if is_match { "Start the match" } else { "Start the game" })
    expect tab.is_visible("Game 1 of 2") == is_match
      and tab.is_visible("Points in each game") == is_match
  })
}

test "a match is one card on the home screen, which asks for a Ready" {
  play(() => {
    players = [joined("ann"), joined("bo")]
    (ann, id) = (players[0], in_first_break(players))
    _ = gathered(ann, [])
    (tab, badges) = (ann.open_tab("/"), css(".cave-card .badge"))
    expect tab.texts(badges) == ["Ready?", "Not started"] and tab.is_visible("Game 1 of 2")

    _ = started(ann, players[1..])
    ann.send(Server.breaks.ready(id, 1))
    expect becomes_true(
      5s,
      () => tab.texts(badges) == ["Your turn", "Not started", "Between games"],
    )
  })
}

test "two people play a match, and its table follows every sale" {
  (bos_last, bos_second, verdict, anns_place) = each(
    (5, "38", "bo wins the match with 62 points", "2nd"),
    (12, "33", "bo and ann share the win in the match with 57 points", "1st"),
  )

  play_dealt(guest_first, two_deals(usual_deal, [6, 6, 7, bos_last, 3, 4, 7, 10]), () => {
    (ann, bo) = (joined("ann"), joined("bo"))
    (id, by_seat) = (started(ann, [copy bo], setup: live_match), [copy bo, copy ann])
    tab = ann.open_tab("/caves/{id}")
    expect tab.is_visible("Game 1 of 2") and points_in(tab) == ["0", "–", "0", "0", "–", "0"]
    expect tab.texts(css(".match-table bdi")) == ["bo", "ann"]

    finish_by_pushing(by_seat, id)
    expect becomes_true(5s, () => tab.is_visible("You win game 1 with 29 points!"))
    expect points_in(tab) == ["24", "–", "24", "29", "–", "29"] and not tab.is_visible("Play again")
    bo.send(Server.breaks.ready(id, 1))
    tab.click("Ready")
    expect tab.is_visible("Game 2 of 2") and tab.is_visible("Comté, best at 10")
    tab.click(css(".hand .variety", text: "Brie"))
    tab.click("Push onto the Warm rack")
    for player in [copy bo, copy ann, copy bo] { push_onto(player, id, :warm) }
    expect becomes_true(5s, () => points_in(tab) == ["24", "0", "24", "29", "10", "39"])

    finish_by_pushing(by_seat, id)
    expect becomes_true(5s, () => tab.is_visible(verdict))
    bos_total = if bos_last == 5 { "62" } else { "57" }
    expect points_in(tab) == ["24", bos_second, bos_total, "29", "28", "57"]
    expect tab.texts(css(".place")) == ["1st", anns_place]
      and tab.texts(css(".standings b")) == [bos_total, "57"]
    expect tab.texts(css(".standings small")) == ["1 game won", "1 game won"]
    expect tab.is_visible("Play again") and not tab.is_visible("Ready")
  })
}

test "a break says who is next, who isn't ready and how long is left, and then moves on" {
  set_time_limit(2m)
  play(() => {
    players = ["ann", "bo", "cy"].map(name => joined(name))
    id = in_first_break(players)
    tab = players[1].open_tab("/caves/{id}")
    expect listed(tab, "Next order") == ["bo", "cy", "ann"]
    expect listed(tab, "Not ready yet") == ["ann", "bo", "cy"]
    expect tab.is_visible("Game 1 of 3") and tab.is_visible("Every sale")

    tab.click("Ready")
    expect listed(tab, "Not ready yet") == ["ann", "cy"]
    expect tab.is_visible("You're ready.") and not tab.is_visible("Ready")
    players[2].open_tab("/caves/{id}").click("Let the computer play for me")
    expect becomes_true(5s, () => listed(tab, "Not ready yet") == ["ann"])
    wait(1m)
    expect becomes_true(20s, () => tab.is_visible("0:45 left"))
    wait(43s)
    expect tab.is_visible("Game 1 of 3")
    expect becomes_true(5s, () => tab.is_visible("Your turn. Pick a cheese from your hand."))
    expect tab.is_visible("Game 2 of 3") and tab.texts(css(".scores .badge")) == ["Away"]
  })
}

test "a break marks its reader just in the standings and the table, and doesn't wait if they're away" {
  play(() => {
    players = [joined("ann"), joined("bo")]
    tab = players[1].open_tab("/caves/{in_first_break(players)}")
    expect tab.texts(css("body"))[0].split_text("(you)").list().size - 1 == 2
    expect tab.texts(css(".standings .seat-name")).has("bo (you)")
    expect tab.texts(css(".match-table .who")) == ["ann", "bo (you)"]
    expect listed(tab, "Next order") == ["bo", "ann"] and tab.is_visible("Every sale")
    expect listed(tab, "Not ready yet") == ["ann", "bo"]

    tab.click("Let the computer play for me")
    expect tab.is_visible("You're away, so the match won't wait for you.")
    expect not tab.is_visible("Ready") and listed(tab, "Not ready yet") == ["ann"]
  })
}

test "a player keeps their color while the order moves round" {
  play_drawn(nibbles_ann_pip, () => {
    ann = joined("ann")
    id = gathered(ann, [], setup: live_match)
    for _ in 0..2 { ann.send(Server.lobby.add_computer(id)) }
    ann.send(starting(ann, id))
    ann.send(Server.stand_in.set_away(id, true))
    for index, order in ["Nibbles, ann, Pip", "ann, Pip, Nibbles", "Pip, Nibbles, ann"] {
      while table_of(ann, id).game.number <= index { wait(1s) }
      tab = ann.open_tab("/caves/{id}")
      expect tab.texts(css(".order")) == ["Order of play: {order}"]
      expect tab.texts(css(".scores .seat-name")).join(", ") == order.replace("ann", "ann (you)")
      expect tab.texts(css(".scores li.seat-1 .seat-name")) == ["ann (you)"]
      tab.close()
    }
  })
}

test "a finished game can be replayed during the match or afterwards, and one in play can't" {
  play_dealt(guest_first, two_deals(usual_deal, List.filled(8, 7)), () => {
    (ann, bo) = (joined("ann"), joined("bo"))
    (id, by_seat) = (started(ann, [copy bo], setup: live_match), [copy bo, copy ann])
    finish_by_pushing(by_seat, id)
    all_ready(by_seat, id)
    tab = ann.open_tab("/caves/{id}?game={each(2, 3, 0)}")
    expect tab.is_visible("Game 2 of 2") and not tab.is_visible("Replay")
    expect tab.texts(css(".games a")) == ["Game 1"]

    tab.click("Game 1")
    expect tab.is_visible("Game 1 of 2")
    tab.click("Replay")
    var first_shown = List<Text>()
    for turn in 1..=8 {
      tab.type("Turn", "{turn}")
      first_shown.push(tab.texts(css(".tag"))[0])
    }

    expect first_shown == [3, 6, 5, 4, 8, 9, 12, 12].map(age => "best {age}")
    tab.click("Back to the match")
    expect tab.is_visible("Your turn. Pick a cheese from your hand.")

    finish_by_pushing(by_seat, id)
    tab.visit("/record")
    tab.click(css("a[href$='game=2']"))
    tab.click("Replay")
    expect tab.is_visible("Game 2 of 2")
      and tab.texts(css(".pushed")) == ["You pushed Brie onto Warm"]
  })
}
