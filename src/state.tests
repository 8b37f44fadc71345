// These tests break each rule in `State.rules` on purpose. The mutations never do, so nothing else
// would notice if a rule were weakened or removed.
import ../share/setup { Setup }

// Returns whether the rules let `user_id` make this edit, starting from `before`.
fn is_allowed(
  user_id: Str,
  before: State = State {},
  role: Int = 0,
  make_edit: fn(edit State),
) -> Bool {
  var after = copy before, tx = saved_state.fake_tx(user_id, Moment.epoch(), role)
  make_edit(edit after)
  saved_state.run_rules(before, after, edit tx)
  tx.broken_rule is none  // It's an Error, whose text() is the rule's message, or else its name.
}

test "only staff can set someone else's name" {
  expect is_allowed("ann", current => current.names.put("ann", "Ann"))
  expect not is_allowed("bo", current => current.names.put("ann", "Ann"))
  expect is_allowed("bo", role: Role.staff.rank(), current => current.names.put("ann", "Ann"))
}

test "nobody opens a cave in someone else's name" {
  anns = Cave {
    setup: Setup { name: "Friday", length: :quick, pace: :daily },
    host_id: "ann",
    invitation: "code",
    players: [:person("ann")],
  }

  expect is_allowed("ann", current => current.caves.put("1", anns))
  expect not is_allowed("bo", current => current.caves.put("1", anns))
}

test "a best age never changes" {
  var dealt = State {}
  key = key_of("1", Cheese { seat: 0, variety: :brie })
  dealt.best_ages.insert(key, Private("ann", 7))
  expect not is_allowed(
    "ann",
    before: dealt,
    current => current.best_ages.put(key, Private("ann", 8)),
  )
  expect not is_allowed("ann", before: dealt, current => current.best_ages.remove(key))
}
