// A person's name, as it's shown to others.

// A name goes in the middle of sentences, so it mustn't decide which way the rest of one reads.
pub type ShownName = Text where not it.chars.any(sets_direction)

pub fn shown(name: Str) -> ShownName {
  var kept = ""
  for c in name.chars {
    if not sets_direction(c) { kept.push_char(c) }
  }

  kept
}

// Unicode's embeddings, overrides and isolates, which last until they're closed.
fn sets_direction(c: Char) -> Bool { c is '\u{202a}'..='\u{202e}' | '\u{2066}'..='\u{2069}' }
