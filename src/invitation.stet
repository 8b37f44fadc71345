// The codes that let friends into a cave, such as "k7qm-2x9d-ht4b".

// It has no characters that look alike, so that a code can be read out or copied by hand.
const alphabet = "abcdefghjkmnpqrstuvwxyz23456789"

pub fn new_code() -> Text {
  var code = ""
  for position in 0..12 {
    if position == 4 or position == 8 { code.add("-") }
    at = Random.below(alphabet.size)
    code.add(alphabet[at..at + 1])
  }

  code
}
