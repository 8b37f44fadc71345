test "a name in any script is shown as it was typed" {
  typed = each("Zoë O'Neil", "דנה", "علی\u{200c}رضا", "美咲", "👩\u{200d}🍳")
  expect shown(typed) == typed
}

test "each character that sets a direction is left out, wherever it is" {
  c = each(
    "\u{202a}",
    "\u{202b}",
    "\u{202c}",
    "\u{202d}",
    "\u{202e}",
    "\u{2066}",
    "\u{2067}",
    "\u{2068}",
    "\u{2069}",
  )
  expect shown("{c}E{c}ve{c}") == "Eve"
}
