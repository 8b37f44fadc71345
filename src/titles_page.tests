// How a page says that a cave needs its reader, whichever screen it's on.
import test_tabs { BrowserTab, css, open_tab }
import server/scenarios { becomes_true, wait }
import ../share/setup { Setup }
import ./account { joined, signed_in }
import ./breaks { all_ready, in_first_break, live_match }
import ./dealing { started, table_of }
import ./finishing { finish_by_pushing }
import ./lobby { code_of, friday, gathered }
import ./main { play, play_drawn }
import ./order { as_joined, nibbles_ann_pip }
import ./turns { push_onto }

with scenarios, test_tabs

const caves_link = "nav a[href='/']"

// Whether the Caves link has its mark, which has to be there for a screen reader too.
fn is_marked(tab: BrowserTab) -> Bool {
  has_mark = tab.is_visible(css("{caves_link} .mark"))
  expect tab.name_of(css(caves_link)) == if has_mark { "Caves (you're needed)" } else { "Caves" }
  has_mark
}

test "the home screen's title says that it's your turn for as long as one of its cards does" {
  play(() => {
    (ann, bo) = (joined("ann"), joined("bo"))
    mine = started(ann, [copy bo])
    _ = started(bo, [copy ann])
    _ = gathered(ann, [])
    tab = ann.open_tab("/")
    expect tab.title() == "Your turn · The Cheese Cave"
    push_onto(ann, mine, :cool)
    expect becomes_true(5s, () => not tab.is_visible("Your turn"))
    expect tab.title() == "The Cheese Cave"
  })
}

test "a cave's title says that it's your turn until you push, whoever was drawn first" {
  draw = each(as_joined, nibbles_ann_pip)
  play_drawn(draw, () => {
    tab = joined("ann").open_tab("/")
    tab.click("Play the computer")
    expect tab.title() == if draw == as_joined { "Your turn · Practice" } else { "Practice" }
    expect becomes_true(5s, () => tab.title() == "Your turn · Practice")
    tab.click(css(".hand .variety", text: "Brie"))
    tab.click("Push onto the Cool rack")
    expect tab.title() == "Practice"
  })
}

test "in a break, it asks for a Ready until you've pressed that or gone away" {
  play(() => {
    players = ["ann", "bo", "cy"][..each(2, 3)].map(name => joined(name))
    tab = players[1].open_tab("/caves/{in_first_break(players)}")
    expect tab.title() == "Ready? · Friday"
    tab.click(each("Ready", "Let the computer play for me"))
    expect tab.title() == "Friday"
  })
}

test "a tab in the background says that it's your turn, well before the time runs out" {
  play(() => {
    (ann, bo) = (joined("ann"), joined("bo"))
    id = started(ann, [copy bo], setup: Setup { ..friday, pace: :live })
    tab = bo.open_tab("/caves/{id}")
    tab.hide()
    wait(5s)
    push_onto(ann, id, :cool)
    expect becomes_true(20s, () => tab.title() == "Your turn · Friday")
  })
}

test "tabs in the background ask for a Ready, and the home screen's title can say both things" {
  set_time_limit(2m)
  play(() => {
    players = [joined("ann"), joined("bo")]
    (ann, id) = (players[0], started(players[0], players[1..], setup: live_match))
    _ = gathered(ann, [])
    (home, cave) = (ann.open_tab("/"), ann.open_tab("/caves/{id}"))
    for tab in [copy home, copy cave] { tab.hide() }
    finish_by_pushing(players, id)
    expect becomes_true(20s, () => home.title() == "Ready? · The Cheese Cave")
    expect becomes_true(20s, () => cave.title() == "Ready? · Friday")

    tab = ann.open_tab("/")
    _ = started(ann, players[1..])
    expect becomes_true(5s, () => tab.title() == "Your turn · Ready? · The Cheese Cave")
    ann.send(Server.breaks.ready(id, 1))
    expect becomes_true(5s, () => tab.title() == "Your turn · The Cheese Cave")
  })
}

test "tabs in the background say that it's your turn, on screens that show no cave" {
  play(() => {
    (ann, bo) = (joined("ann"), joined("bo"))
    id = started(ann, [copy bo], setup: Setup { ..friday, pace: :live })
    invitation: Text = "/join/{code_of(ann, gathered(ann, []))}"
    tabs = ["/rules", "/record", "/account", invitation].map(address => bo.open_tab(address))
    for tab in tabs { tab.hide() }
    names: List<Text> = ["How to play", "Your record", "Your account", "Join Friday"]
    expect tabs.map(tab => tab.title()) == names

    push_onto(ann, id, :cool)
    expect becomes_true(
      20s,
      () => tabs.map(tab => tab.title()) == names.map(it => "Your turn · {it}"),
    )
    push_onto(bo, id, :cool)
    expect becomes_true(20s, () => tabs.map(tab => tab.title()) == names)
  })
}

test "a break marks the Caves link on a phone too, while another cave's title speaks for itself" {
  play(() => {
    (ann, bo) = (joined("ann"), joined("bo"))
    id = started(ann, [copy bo], setup: live_match)
    other = gathered(bo, [], setup: Setup { ..friday, name: "Other" })
    (rules, cave) = (bo.open_tab("/rules"), bo.open_tab("/caves/{other}"))
    finish_by_pushing([copy ann, copy bo], id)
    expect becomes_true(5s, () => rules.title() == "Ready? · How to play")
    expect cave.title() == "Other"
    for tab in [rules, cave] {
      expect is_marked(tab)
      tab.resize(390, 800)
      mark = tab.bounding_box(css("{caves_link} .mark"))
      expect is_marked(tab)
        and mark.width >= 8.0
        and mark.overlaps(tab.bounding_box(css(caves_link)))
    }

    bo.send(Server.breaks.ready(id, 1))
    expect becomes_true(5s, () => rules.title() == "How to play")
    expect cave.title() == "Other" and not is_marked(rules) and not is_marked(cave)
  })
}

test "a finished game that's been opened stays there, and says what its match needs" {
  play(() => {
    players = ["ann", "bo", "cy"].map(name => joined(name))
    id = in_first_break(players)
    (tab, under_verdict) = (players[1].open_tab("/caves/{id}"), css(".verdict [role=status]"))
    tab.click("Game 1")
    expect tab.title() == "Ready? · Friday" and tab.texts(under_verdict) == ["Ready?"]

    all_ready(players, id)
    expect becomes_true(5s, () => tab.title() == "Your turn · Friday")
    expect tab.is_visible("Game 1 of 3") and tab.texts(under_verdict) == ["Your turn"]
    tab.click("Back to the match")
    tab.click("Game 1")
    expect tab.is_visible("Game 1 of 3") and tab.title() == "Your turn · Friday"

    push_onto(players[1], id, :cool)
    expect becomes_true(5s, () => tab.title() == "Friday")
    expect tab.is_visible("Game 1 of 3") and tab.count(under_verdict) == 0
  })
}

test "a visitor's tab on the rules is titled How to play, whoever's turn it is" {
  play(() => {
    (rules, home) = (open_tab("/rules", browser: "phone"), open_tab("/", browser: "phone"))
    _ = started(joined("ann"), [joined("bo")])
    wait(20s)
    expect rules.title() == "How to play" and home.title() == "The Cheese Cave"
    expect rules.is_visible("Sign in") and rules.count(css(".mark")) == 0
  })
}

test "a visitor learns nothing from an invitation's link, not even whether it works" {
  play(() => {
    ann = joined("ann")
    [real, made_up] = [code_of(ann, gathered(ann, [])), "aaaa-bbbb-cccc"].map(
      code => open_tab("/join/{code}", browser: "phone")
    ) else never
    expect real.is_visible(
      "You've been invited to a game. Sign in or create an account to take your seat."
    )
    expect real.title() == "The Cheese Cave" and not real.received_text().contains("Friday")
    expect not real.screen().contains("Friday")
    expect made_up.title() == real.title() and made_up.texts(css("body")) == real.texts(css("body"))
  })
}

// Each of the reader's two caves may be waiting for them.
data Needs { turn: Bool, ready: Bool }

// Every screen in the frame but a cave's own, with its title. The last two are refusals.
fn screens(code: Str) -> List<(Text, Text)> {
  [
    ("/", "The Cheese Cave"),
    ("/rules", "How to play"),
    ("/record", "Your record"),
    ("/account", "Your account"),
    ("/people", "People"),
    ("/join/{code}", "Join Friday"),
    ("/join/aaaa-bbbb-cccc", "The Cheese Cave"),
    ("/caves/closed", "The Cheese Cave"),
  ]
}

table prefix(turn: Bool, ready: Bool) -> Str {
  true  | true  => "Your turn · Ready? · "
  true  | false => "Your turn · "
  false | true  => "Ready? · "
  false | false => ""
}

test "every screen's title and mark say what the reader is needed for, in sight or not" (
  needs: Needs,
  is_hidden: Bool,
) {
  set_time_limit(2m)
  play(() => {
    (ann, reader) = (joined("ann"), signed_in("admin"))
    game = started(ann, [copy reader])
    in_break = started(ann, [copy reader], setup: Setup { ..friday, format: :whole_match })
    finish_by_pushing([copy ann, copy reader], in_break)
    all = screens(code_of(ann, gathered(ann, [])))
    tabs = all.map(screen => reader.open_tab(screen.0))
    expect tabs.map(tab => tab.title()) == all.map(screen => "Ready? · {screen.1}")

    for tab in tabs {
      if is_hidden { tab.hide() }
    }

    if needs.turn { push_onto(ann, game, :cool) }
    if not needs.ready { reader.send(Server.breaks.ready(in_break, 1)) }
    wait(if is_hidden { 20s } else { 5s })
    expect tabs.map(tab => tab.title())
      == all.map(screen => "{prefix(needs.turn, needs.ready)}{screen.1}")
    expect tabs.all(tab => is_marked(tab) == (needs.turn or needs.ready))
  })
}

// In each of two games, whoever's turn it is may push, or everyone may let the time run out.
type Happening = push_in_first | push_in_second | time_runs_out
type Happenings = List<Happening> where it.size <= 5

test "every hidden tab's title says whether it's your turn, within twenty seconds" (
  happenings: Happenings,
) {
  set_time_limit(2m)
  play(() => {
    players = [joined("ann"), joined("bo")]
    ids = List.filled_by(2, _ => started(players[0], players[1..], Setup { ..friday, pace: :live }))
    tabs = ["/", "/caves/{ids[0]}", "/caves/{ids[1]}"].map(address => players[1].open_tab(address))
    for tab in tabs { tab.hide() }
    for happening in happenings {
      if happening is :time_runs_out {
        wait(2m)
      } else {
        id = ids[Int(happening)]
        push_onto(players[table_of(players[0], id).game.seat_to_move()], id, :cool)
      }

      expect becomes_true(20s, () => {
        is_bos = ids.map(id => table_of(players[0], id).game.seat_to_move() == 1)
        tabs.map(tab => tab.title().starts_with("Your turn")) == [is_bos.has(true)] + is_bos
      })
    }
  })
}
