// These tests break each rule in `State.rules` on purpose. The mutations never do, so nothing else
// would notice if a rule were weakened or removed.

// Returns whether the rules let someone make this edit. "host" is a host, and the rest are players.
fn is_allowed(user_id: Str, make_edit: fn(edit State)) -> Bool {
  role = if user_id == "host" { Role.host } else { Role.player }
  before = State {}
  var after = copy before, tx = saved_state.fake_tx(user_id, Moment.epoch(), role.rank())
  make_edit(edit after)
  saved_state.run_rules(before, after, edit tx)
  tx.broken_rule is none
}

test "only a host can set someone else's name" {
  expect is_allowed(each("ann", "host"), db => db.names.put("ann", "Ann"))
  expect not is_allowed("bo", db => db.names.put("ann", "Ann"))
}

test "only a host changes the cast" {
  expect is_allowed("host", db => db.characters.put("pip", Character { name: "Pip" }))
  expect not is_allowed("ann", db => db.characters.put("pip", Character { name: "Pip" }))
}
