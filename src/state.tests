// These tests break each rule in `State.rules` on purpose. The mutations never do, so nothing else
// would notice if a rule were weakened or removed.
import ./round { Plan, Prompt, Stage }

const closing = Moment.epoch() + 1h

fn round_at(stage: Stage, question: round.Question = "Who?") -> Round {
  Round { plan: Plan { title: "Week 1", prompts: [Prompt { id: 1, question }] }, stage }
}

// It has a round at each stage, whose id is that stage's name.
fn sample_state() -> State {
  var db = State {}
  db.rounds.put("draft", round_at(:draft))
  db.rounds.put("open", round_at(:open(closing)))
  db.rounds.put("closed", round_at(:closed(Moment.epoch())))
  db
}

// Returns whether the rules let someone make this edit. "host" is a host, and the rest are players.
fn is_allowed(user_id: Str, make_edit: fn(edit State)) -> Bool {
  role = if user_id == "host" { Role.host } else { Role.player }
  before = sample_state()
  var after = copy before, tx = saved_state.fake_tx(user_id, Moment.epoch(), role.rank())
  make_edit(edit after)
  saved_state.run_rules(before, after, edit tx)
  tx.broken_rule is none
}

test "only a host can set someone else's name" {
  expect is_allowed(each("ann", "host"), db => db.names.put("ann", "Ann"))
  expect not is_allowed("bo", db => db.names.put("ann", "Ann"))
}

test "only a host changes the cast" {
  expect is_allowed("host", db => db.characters.put("pip", Character { name: "Pip" }))
  expect not is_allowed("ann", db => db.characters.put("pip", Character { name: "Pip" }))
}

test "only a host changes a round" {
  id = each("new", "draft", "open")
  expect is_allowed("host", db => db.rounds.put(id, round_at(:open(closing + 1h))))
  expect not is_allowed("ann", db => db.rounds.put(id, round_at(:open(closing + 1h))))
}

test "a posted round's prompts never change" {
  expect is_allowed("host", db => db.rounds.put("draft", round_at(:draft, "Why?")))
  expect not is_allowed("host", db => db.rounds.put("open", round_at(:open(closing), "Why?")))
  expect not is_allowed("host", db => db.rounds.put("open", round_at(:draft)))
}
