// The box for an invitation, on the home screen.
import test_tabs { BrowserTab, css, role }
import server/scenarios { TestClient }
import ./account { joined }
import ./lobby { code_of, gathered, player_at }
import ./main { play }

with scenarios, test_tabs

const doesnt_work = "That invitation doesn't work. Ask the host for a new one."
const enter_one = "Enter the code or the link that the host sent you."
const not_a_link = "That link isn't an invitation. One ends in /join/ and a code."
const not_a_code = "A code is three groups of four letters or digits, like k7qm-2x9d-ht4b."

// What the page says once this has been entered, which is the cave's name for an invitation.
fn answer_to(tab: BrowserTab, typed: Str) -> List<Text> {
  tab.visit("/")
  tab.type("Invitation code", typed)
  tab.click("Find the cave")
  if tab.address() == "/" { tab.texts(role(:alert)) } else { tab.texts(css("h1")) }
}

fn link_to(code: Str) -> Text { "https://app.example/join/{code}" }

test "a code shows its invitation however it's grouped, and so does its link with more after it" {
  play(() => {
    ann = joined("ann")
    code = code_of(ann, gathered(ann, []))
    tab = joined("bo").open_tab("/")
    for typed in [code.replace("-", ""), code.replace("-", " ").upper_ascii()] {
      expect answer_to(tab, typed) == ["Friday"]
    }

    for ending in ["/", "?fbclid=abc", "/?next=a/b", "#top"] {
      expect answer_to(tab, link_to(code) + ending) == ["Friday"]
    }
  })
}

test "what's neither a code nor its link gets a sentence that says what's wrong" {
  play(() => {
    tab = joined("bo").open_tab("/")
    expect answer_to(tab, " ") == [enter_one]
    for typed in ["https://app.example/", "https://app.example", link_to("")] {
      expect answer_to(tab, typed) == [not_a_link]
    }

    for typed in [".", "..", "?", "k7qm-2x9d-ht4"] { expect answer_to(tab, typed) == [not_a_code] }
    expect answer_to(tab, link_to("k7qm-2x9d")) == [not_a_link]
  })
}

test "a code doesn't work with its last letter changed, or once the host has removed a person" {
  play(() => {
    ann = joined("ann")
    id = gathered(ann, [joined("cy")])
    (code, tab) = (code_of(ann, id), joined("bo").open_tab("/"))
    for letter in ["a", "b", "o"] {
      if not code.ends_with(letter) { expect answer_to(tab, code[..13] + letter) == [doesnt_work] }
    }

    ann.send(Server.lobby.remove(id, player_at(ann, id, 1)))
    for typed in [copy code, code.replace("-", "")] {
      expect answer_to(tab, typed) == [doesnt_work]
    }
  })
}
