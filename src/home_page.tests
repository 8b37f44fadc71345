import test_tabs { css, open_tab }
import server/scenarios
import ./account { join_by_form }
import ./main { play }

test "a newcomer opens a cave, which needs a name" with scenarios, test_tabs {
  play(() => {
    tab = open_tab("/")
    join_by_form(tab, "ann")
    expect tab.is_visible("You aren't in a cave yet")
    tab.type("Cave name", " ")
    tab.click("Open the cave")
    expect tab.is_visible("Enter a name of up to 40 characters.")
    tab.type("Cave name", "Friday")
    tab.click("Open the cave")
    tab.visit("/")
    expect tab.texts(css(".cave-card h3")) == ["Friday"]
  })
}

test "signing out clears every tab" with scenarios, test_tabs {
  play(() => {
    tab = open_tab("/")
    join_by_form(tab, "ann")
    open_tab("/").click("Sign out")
    expect tab.is_visible("Sign in") and not tab.is_visible("Your caves")
  })
}
