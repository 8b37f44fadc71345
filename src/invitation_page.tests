// The box for an invitation, on the home screen.
import test_tabs { BrowserTab, css, role }
import server/scenarios
import ./account { joined }
import ./lobby { code_of, gathered, player_at }
import ./main { play }

with scenarios, test_tabs

const doesnt_work = "That invitation doesn't work. Ask the host for a new one."
const enter_one = "Enter the code or the link that the host sent you."
const not_a_link = "That link isn't an invitation. One ends in /join/ and a code."
const not_a_code = "A code is three groups of four letters or digits, like k7qm-2x9d-ht4b."

// What the page says once this has been entered, which is the cave's name for an invitation.
fn answer_to(tab: BrowserTab, typed: Str) -> List<Text> {
  tab.visit("/")
  tab.type("Invitation code", typed)
  tab.click("Find the cave")
  if tab.address() == "/" { tab.texts(role(:alert)) } else { tab.texts(css("h1")) }
}

fn link_to(code: Str) -> Text { "https://app.example/join/{code}" }

test "a code can be typed loosely or pasted as a link, and a wrong one is explained" {
  play(() => {
    ann = joined("ann")
    code = code_of(ann, gathered(ann, []))
    tab = joined("bo").open_tab("/")
    for typed in [" {code.replace("-", " ").upper_ascii()} ", "https://app.example/join/{code}"] {
      tab.type("Invitation code", typed)
      tab.click("Find the cave")
      expect tab.is_visible("Take a seat")
      tab.visit("/")
    }

    tab.type("Invitation code", "aaaa-bbbb-cccc")
    tab.click("Find the cave")
    expect tab.is_visible("That invitation doesn't work. Ask the host for a new one.")
  })
}

test "a code shows its invitation however it's grouped, and so does its link with more after it" {
  play(() => {
    ann = joined("ann")
    code = code_of(ann, gathered(ann, []))
    tab = joined("bo").open_tab("/")
    for typed in [code.replace("-", ""), code.replace("-", " ").upper_ascii()] {
      expect answer_to(tab, typed) == ["Friday"]
    }

    for ending in ["/", "?fbclid=abc", "/?next=a/b", "#top"] {
      expect answer_to(tab, link_to(code) + ending) == ["Friday"]
    }
  })
}

test "what's neither a code nor its link gets a sentence that says what's wrong" {
  play(() => {
    tab = joined("bo").open_tab("/")
    expect answer_to(tab, " ") == [enter_one]
    for typed in ["https://app.example/", "https://app.example", link_to("")] {
      expect answer_to(tab, typed) == [not_a_link]
    }

    for typed in [".", "..", "?", "k7qm-2x9d-ht4"] { expect answer_to(tab, typed) == [not_a_code] }
    expect answer_to(tab, link_to("k7qm-2x9d")) == [not_a_link]
  })
}

test "a code doesn't work with its last letter changed, or once the host has removed a person" {
  play(() => {
    ann = joined("ann")
    id = gathered(ann, [joined("cy")])
    (code, tab) = (code_of(ann, id), joined("bo").open_tab("/"))
    for letter in ["a", "b", "o"] {
      if not code.ends_with(letter) { expect answer_to(tab, code[..13] + letter) == [doesnt_work] }
    }

    ann.send(Server.lobby.remove(id, player_at(ann, id, 1)))
    for typed in [copy code, code.replace("-", "")] {
      expect answer_to(tab, typed) == [doesnt_work]
    }
  })
}

table Gap | text: Str {
  hyphen  | "-"
  space   | " "
  both    | " - "
  nothing | ""
}

// What may follow a link's "?" or "#".
type Tail = List<Scrap> where it.size <= 4

type Form = code(Gap, Gap) | link(has_slash: Bool, is_fragment: Bool, tail: Tail?)

table Scrap  | text: Str {
  slash      | "/"
  dot        | "."
  space      | " "
  hyphen     | "-"
  query      | "?"
  fragment   | "#"
  percent    | "%"
  backslash  | "\\"
  semicolon  | ";"
  accent     | "é"
  group      | "k7qm"
  site       | "https://app.example"
  join       | "/join/"
  other_code | "k7qm-2x9d-ht4b"
}

fn joined_up(scraps: [Scrap]) -> Text { scraps.map(scrap => scrap.text).join("") }

fn written(code: Str, form: Form) -> Text {
  match form {
    :code(first, second) => "{code[..4]}{first.text}{code[5..9]}{second.text}{code[10..]}"
    :link(has_slash, is_fragment, tail) => {
      var link = link_to(code)
      if has_slash { link.add("/") }
      if tail is some(scraps) {
        link.add("{if is_fragment { "#" } else { "?" }}{joined_up(scraps)}")
      }

      link
    }
  }
}

test "every way to write a cave's current code shows its invitation, and none works for an old one" (
  form: Form,
  is_upper: Bool,
) {
  set_time_limit(2m)
  play(() => {
    ann = joined("ann")
    id = gathered(ann, [joined("cy")])
    (text, tab) = (written(code_of(ann, id), form), ann.open_tab("/"))
    typed = if is_upper { " {text.upper_ascii()} " } else { text }
    expect answer_to(tab, typed) == ["Friday"]
    ann.send(Server.lobby.remove(id, player_at(ann, id, 1)))
    expect answer_to(tab, typed) == [doesnt_work]
  })
}

type Scraps = List<Scrap> where 1 <= it.size <= 6

test "anything else gets a sentence, and never breaks the page" (scraps: Scraps) {
  set_time_limit(2m)
  play(() => {
    ann = joined("ann")
    _ = gathered(ann, [])
    [answer] = answer_to(ann.open_tab("/"), joined_up(scraps)) else panic("it says one thing")
    expect [doesnt_work, enter_one, not_a_link, not_a_code].any(sentence => sentence == answer)
  })
}
