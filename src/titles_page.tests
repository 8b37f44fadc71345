// How a page says that a cave needs its reader, whichever screen it's on.
import test_tabs { BrowserTab, css, open_tab }
import server/scenarios { becomes_true, wait }
import ../share/setup { Setup }
import ./account { joined }
import ./breaks { finish_game, live_match }
import ./dealing { started }
import ./lobby { code_of, friday, gathered }
import ./main { play }
import ./turns { push_onto }

with scenarios, test_tabs

const caves_link = "nav a[href='/']"

// Whether the Caves link has its mark, which has to be there for a screen reader too.
fn is_marked(tab: BrowserTab) -> Bool {
  has_mark = tab.is_visible(css("{caves_link} .mark"))
  expect tab.name_of(css(caves_link)) == if has_mark { "Caves (you're needed)" } else { "Caves" }
  has_mark
}

test "tabs in the background say that it's your turn, on screens that show no cave" {
  play(() => {
    (ann, bo) = (joined("ann"), joined("bo"))
    id = started(ann, [copy bo], setup: Setup { ..friday, pace: :live })
    invitation: Text = "/join/{code_of(ann, gathered(ann, []))}"
    tabs = ["/rules", "/record", "/account", invitation].map(address => bo.open_tab(address))
    for tab in tabs { tab.hide() }
    names: List<Text> = ["How to play", "Your record", "Your account", "Join Friday"]
    expect tabs.map(tab => tab.title()) == names

    push_onto(ann, id, :cool)
    expect becomes_true(
      20s,
      () => tabs.map(tab => tab.title()) == names.map(it => "Your turn · {it}"),
    )
    push_onto(bo, id, :cool)
    expect becomes_true(20s, () => tabs.map(tab => tab.title()) == names)
  })
}

test "a break marks the Caves link on a phone too, while another cave's title speaks for itself" {
  play(() => {
    (ann, bo) = (joined("ann"), joined("bo"))
    id = started(ann, [copy bo], setup: live_match)
    other = gathered(bo, [], setup: Setup { ..friday, name: "Other" })
    (rules, cave) = (bo.open_tab("/rules"), bo.open_tab("/caves/{other}"))
    finish_game([copy ann, copy bo], id)
    expect becomes_true(5s, () => rules.title() == "Ready? · How to play")
    expect cave.title() == "Other"
    for tab in [rules, cave] {
      expect is_marked(tab)
      tab.resize(390, 800)
      mark = tab.bounding_box(css("{caves_link} .mark"))
      expect is_marked(tab)
        and mark.width >= 8.0
        and mark.overlaps(tab.bounding_box(css(caves_link)))
    }

    bo.send(Server.breaks.ready(id, 1))
    expect becomes_true(5s, () => rules.title() == "How to play")
    expect cave.title() == "Other" and not is_marked(rules) and not is_marked(cave)
  })
}

test "a visitor's tab on the rules is titled How to play, whoever's turn it is" {
  play(() => {
    (rules, home) = (open_tab("/rules", browser: "phone"), open_tab("/", browser: "phone"))
    _ = started(joined("ann"), [joined("bo")])
    wait(20s)
    expect rules.title() == "How to play" and home.title() == "The Cheese Cave"
    expect rules.is_visible("Sign in") and rules.count(css(".mark")) == 0
  })
}
