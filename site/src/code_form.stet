// The box for an invitation, which takes its code or its whole link.
import calls
import router
import unicode
import ./layout { Field }

const example = "k7qm-2x9d-ht4b"

pub view CodeForm() {
  fn look_up(code: Text) {
    found = code_in(code) else fail calls.invalid(complaint(code), field: "code")
    router.push("/join/{found}")
  }

  <form class="card" on.submit={look_up(form)}>
    <h2>"Join a friend's"</h2>
    <Field
      label="Invitation code"
      name="code"
      placeholder={example}
      required
      autocomplete="off"
      autocapitalize="none"
    />
    <button>"Find the cave"</button>
  </form>
}

// The code as the server spells it. Only the server can say whether it's a cave's.
fn code_in(typed: Str) -> Text? {
  text = unicode.trim(typed).lower_ascii()
  address = text.cut('#').0.cut('?').0
  (_, in_link) = address.cut_text("/join/")
  regrouped(if in_link is some(code) { code.strip_suffix("/") else code } else { text })
}

const letters_and_digits = ascii_set_where(c => c is 'a'..='z' | '0'..='9')
const gaps = ascii_set("- ")

fn regrouped(code: Str) -> Text? {
  var groups = List<Text>(), at = 0
  for group in 0..3 {
    if group > 0 { at = code.skip(at, gaps) }
    if code.skip(at, letters_and_digits) < at + 4 { return none }
    groups.push(code[at..at + 4])
    at += 4
  }

  if at == code.size { groups.join("-") } else { none }
}

fn complaint(typed: Str) -> Text {
  if unicode.trim(typed).is_empty() { return "Enter the code or the link that the host sent you." }
  if typed.has('/') {
    return "That link isn't an invitation. One ends in /join/ and a code."
  }

  "A code is three groups of four letters or digits, like {example}."
}
