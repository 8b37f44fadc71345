import test_tabs { css, open_tab }
import server/scenarios { anonymous, kill, start }
import ./account { join_by_form, joined }
import ./main { play }

pub const friday = Setup { name: "Friday", length: :quick, pace: :daily }

test "a cave is opened once, even if it's sent again after the server is killed" with scenarios {
  play(() => {
    ann = joined("ann")
    same_call = ann.with_header("idempotency-key", "k1")
    id = same_call.send(Server.caves.open(friday))
    kill()
    start([])
    expect same_call.send(Server.caves.open(friday)) == id
    expect ann.send(Server.caves.mine()).size == 1
    expect joined("bo").send(Server.caves.mine()).is_empty()
    expect anonymous().send(Server.caves.mine()) fails e and e.kind is :signed_out
  })
}

test "nobody is in more than twenty unfinished caves" with scenarios {
  play(() => {
    ann = joined("ann")
    for _ in 0..20 { _ = ann.send(Server.caves.open(friday)) }
    expect ann.send(Server.caves.open(friday)) fails e and e.message.contains("20 caves already")
  })
}

test "a newcomer opens a cave, which needs a name" with scenarios, test_tabs {
  play(() => {
    tab = open_tab("/")
    join_by_form(tab, "ann")
    expect tab.is_visible("You aren't in a cave yet")
    tab.type("Cave name", " ")
    tab.click("Open the cave")
    expect tab.is_visible("Enter a name of up to 40 characters.")
    tab.type("Cave name", "Friday")
    tab.click("Open the cave")
    tab.visit("/")
    expect tab.texts(css(".cave-card h3")) == ["Friday"]
  })
}

test "signing out clears every tab" with scenarios, test_tabs {
  play(() => {
    tab = open_tab("/")
    join_by_form(tab, "ann")
    open_tab("/").click("Sign out")
    expect tab.is_visible("Sign in") and not tab.is_visible("Your caves")
  })
}
