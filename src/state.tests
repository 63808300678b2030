// These tests break each rule in `State.rules` on purpose. The mutations never do, so nothing else
// would notice if a rule were weakened or removed.
import ./round { Plan, Prompt, Stage }
import ./scoring
import ./helpers/fixtures { board_of }

const closing = Moment.epoch() + 1h

fn round_at(stage: Stage, question: round.Question = "Who?") -> Round {
  Round { plan: Plan { title: "Week 1", prompts: [Prompt { id: 1, question }] }, stage }
}

fn put_sheet(edit db: State, round_id: Str, player_id: Str, text: round.AnswerText) {
  var sheet = Sheet {}
  sheet.answers[1] = text
  db.sheets.put((round_id, player_id), Private(player_id, sheet))
}

fn put_boards(edit db: State, round_id: Str, boards: List<Board>) {
  db.scores.put(round_id, scoring.scores_of(boards))
  db.boards.put(round_id, boards)
}

// It has a round at each stage, whose id is that stage's name.
fn sample_state() -> State {
  var db = State {}
  for id in ["a", "b"] { db.entries.put(id, Entry { name: "In the cast" }) }
  db.rounds.put("draft", round_at(:draft))
  db.rounds.put("open", round_at(:open(closing)))
  db.rounds.put("closed", round_at(:closed(Moment.epoch())))
  put_sheet(edit db, "closed", "ann", "Pip")
  put_boards(edit db, "closed", [board_of(:crowd, "a a b")])
  db
}

// Returns the first rule that this edit breaks. "host" is a host, and the rest are players.
fn broken_by(
  user_id: Str,
  now: Moment = Moment.epoch(),
  before: State = sample_state(),
  make_edit: fn(edit State),
) -> Text? {
  role = if user_id == "host" { Role.host } else { Role.player }
  var after = copy before, tx = saved_state.fake_tx(user_id, now, role.rank())
  make_edit(edit after)
  saved_state.run_rules(before, after, edit tx)
  tx.broken_rule.map(rule => Text("{rule}"))
}

fn is_allowed(
  user_id: Str,
  now: Moment = Moment.epoch(),
  before: State = sample_state(),
  make_edit: fn(edit State),
) -> Bool {
  broken_by(user_id, now, before, make_edit) is none
}

test "only a host can set someone else's name" {
  expect is_allowed(each("ann", "host"), db => db.names.put("ann", "Ann"))
  expect not is_allowed("bo", db => db.names.put("ann", "Ann"))
}

test "only a host changes a list" {
  for user_id in ["host", "ann"] {
    is_host = user_id == "host"
    expect is_allowed(user_id, db => db.entries.put("pip", Entry { name: "Pip" })) == is_host
    expect is_allowed(user_id, db => db.lists.put("ports", SavedList { name: "Ports" })) == is_host
  }
}

test "a list's or an entry's row is never removed, and an entry never moves to another list" {
  var before = sample_state()
  before.lists.put("ports", SavedList { name: "Ports" })
  before.entries.put("pip", Entry { name: "Pip" })
  expect not is_allowed("host", before: before, db => db.lists.remove("ports"))
  expect not is_allowed("host", before: before, db => db.entries.remove("pip"))
  moved = Entry { name: "Pip", list: :list("ports") }
  expect not is_allowed("host", before: before, db => db.entries.put("pip", moved))
}

test "no change to a list alters any groups or scores" {
  is_entry = each(true, false)
  broken = broken_by("host", db => {
    put_ruled(edit db, regrouped())
    if is_entry {
      db.entries.put("pip", Entry { name: "Pip" })
    } else {
      db.lists.put("ports", SavedList { name: "Ports" })
    }
  })

  expect broken == "no change to a list alters any groups or scores"
}

test "only a host or the clock changes a round" {
  id = each("new", "draft", "open")
  expect is_allowed("host", db => db.rounds.put(id, round_at(:open(closing + 1h))))
  expect not is_allowed("ann", db => db.rounds.put(id, round_at(:open(closing + 1h))))
  expect is_allowed("", now: closing, db => close_with(edit db, [first_board("")]))
  expect not is_allowed("", db => close_with(edit db, [first_board("")]))
}

test "a posted round's prompts never change" {
  expect is_allowed("host", db => db.rounds.put("draft", round_at(:draft, "Why?")))
  expect not is_allowed("host", db => db.rounds.put("open", round_at(:open(closing), "Why?")))
  expect not is_allowed("host", db => db.rounds.put("open", round_at(:draft)))
}

test "a posted round is removed only if it's open and unanswered" {
  var answered = sample_state()
  put_sheet(edit answered, "open", "ann", "Pip")
  expect is_allowed("host", db => db.rounds.remove("open"))
  expect broken_by("host", before: answered, db => db.rounds.remove(each("open", "closed")))
    == "a posted round's prompts never change"
}

test "only a player can give or change their answers" {
  expect is_allowed("ann", db => put_sheet(edit db, "open", "ann", "Pip"))
  expect not is_allowed(each("bo", "host"), db => put_sheet(edit db, "open", "ann", "Pip"))
  expect not is_allowed("host", db => put_sheet(edit db, "open", "host", "Pip"))
  expect not is_allowed("ann", db => db.sheets.put(("open", "ann"), Private("bo", Sheet {})))
}

test "answers change only while their round is open" {
  expect is_allowed("ann", now: closing - 1ms, db => put_sheet(edit db, "open", "ann", "Mara"))
  expect not is_allowed("ann", now: closing, db => put_sheet(edit db, "open", "ann", "Mara"))
  expect not is_allowed("ann", db => put_sheet(edit db, each("draft", "closed"), "ann", "Mara"))
  expect not is_allowed("ann", db => db.sheets.remove(("closed", "ann")))
}

test "a round never reopens" {
  reopened = round_at(:open(closing + 1h))
  expect broken_by("host", db => db.rounds.put("closed", reopened)) == "a round never reopens"
  expect not is_allowed("host", now: closing, db => db.rounds.put("open", reopened))
}

// The open round has the answers of `board_of(:crowd, "a b")`, and p3 has skipped its prompt.
fn answered_state() -> State {
  var db = sample_state()
  put_sheet(edit db, "open", "p1", "a")
  put_sheet(edit db, "open", "p2", "b")
  db.sheets.put(("open", "p3"), Private("p3", Sheet {}))
  db
}

fn first_board(words: Str) -> Board { Board { ..board_of(:crowd, words), accepted: [] } }

fn close_with(edit db: State, boards: List<Board>) {
  db.rounds.put("open", round_at(:closed(Moment.epoch())))
  put_boards(edit db, "open", boards)
}

test "answers are only revealed once their round has closed" {
  before = answered_state()
  expect broken_by("host", before: before, db => put_boards(edit db, "open", [first_board("a b")]))
    == "answers are only revealed once their round has closed"
  expect is_allowed("host", before: before, db => close_with(edit db, [first_board("a b")]))
}

test "a round's first boards show its prompts and sheets" {
  right = first_board("a b")
  var swapped = copy right
  swapped.answers[0].player_id = "p2"
  swapped.answers[1].player_id = "p1"
  wrong: List<List<Board>> = [
    [],
    [right, right],
    [first_board("a")],
    [first_board("a a")],
    [first_board("a b b")],
    [swapped],
    [Board { ..right, answers: right.answers + right.answers }],
    [Board { ..right, question: "Why?" }],
    [Board { ..right, goal: :lone }],
    [Board { ..right, source: :list("ports") }],
    [Board { ..right, accepted: [:entry("a")] }],
  ]

  for boards in wrong {
    expect broken_by("host", before: answered_state(), db => close_with(edit db, boards))
      == "a round's first boards show its prompts and sheets"
  }
}

test "a round has boards and scores just if it has closed" {
  closed = round_at(:closed(Moment.epoch()))
  expect broken_by("host", db => db.rounds.put(each("new", "draft", "open"), closed))
    == "a round has boards and scores just if it has closed"
  expect not is_allowed("host", db => db.boards.remove("closed"))
  expect not is_allowed("host", db => db.scores.remove("closed"))
}

// The closed round's board, with its "b" moved in with the others.
fn regrouped() -> Board {
  var moved = board_of(:crowd, "a a b")
  moved.answers[2].place = :grouped(:entry("a"))
  moved
}

fn put_ruling(edit db: State, decision: Decision, round_id: Str = "closed", position: Int = 0) {
  ruling = Ruling { host_id: "host", at: Moment.epoch(), position, decision }
  db.rulings.put((round_id, "{db.rulings.size()}"), ruling)
}

// Saves the closed round's board with a ruling of each kind, so that it can't be refused for
// lacking one.
fn put_ruled(edit db: State, ruled: Board) {
  put_boards(edit db, "closed", [ruled])
  for decision in [Decision.set_apart("b"), :accepted("c"), :rejected("b")] {
    put_ruling(edit db, decision)
  }
}

test "a round's scores are those of its groups" {
  expect is_allowed("host", db => put_ruled(edit db, regrouped()))
  rule = "a round's scores are those of its groups"
  expect broken_by("host", db => db.boards.put("closed", [regrouped()])) == rule
  expect broken_by("host", db => db.scores.put("closed", scoring.scores_of([regrouped()]))) == rule
}

test "only a host regroups answers, and nobody rewrites them" {
  rule = "only a host regroups answers, and nobody rewrites them"
  expect broken_by("ann", db => put_boards(edit db, "closed", [regrouped()])) == rule

  var respelled = regrouped()
  respelled.answers[2].spelling = "a"
  for rewritten in [
    board_of(:crowd, "a a a"),
    board_of(:crowd, "a a"),
    board_of(:crowd, "a a b b"),
    respelled,
    Board { ..regrouped(), question: "Why?" },
    Board { ..regrouped(), goal: :lone },
    Board { ..regrouped(), source: :list("ports") },
    Board { ..regrouped(), accepted: [:entry("c")] },
  ] {
    expect broken_by("host", db => put_ruled(edit db, rewritten)) == rule
  }
}

test "answers that are spelled alike stay together" {
  rule = "answers that are spelled alike stay together"
  var split = board_of(:crowd, "a a b")
  split.answers[0].place = :grouped(:write_in("apart"))
  expect broken_by("host", db => put_ruled(edit db, split)) == rule

  var before = answered_state(), first = first_board("a a")
  put_sheet(edit before, "open", "p2", "a")
  first.answers[0].place = :grouped(:write_in("apart"))
  expect broken_by("host", before: before, db => close_with(edit db, [first])) == rule
}

test "an answer only counts as an entry of its prompt's list" {
  rule = "an answer only counts as an entry of its prompt's list"
  var before = answered_state()
  before.entries.put("port", Entry { name: "Port", list: :list("ports") })
  id: Text = each("port", "nowhere")
  place = each(board.Place.grouped(:entry(id)), board.Place.waiting(["a", id]))

  var first = first_board("a b"), moved = regrouped()
  first.answers[1].place = place
  moved.answers[2].place = place
  expect broken_by("host", before: before, db => close_with(edit db, [first])) == rule
  expect broken_by("host", before: before, db => put_ruled(edit db, moved)) == rule
}

test "an answer to a prompt on anything only counts as an entry that the host typed for it" {
  (goal, id) = (each(round.Goal.crowd, round.Goal.lone), each("a", "c"))
  prompt = Prompt { id: 1, question: "Who?", goal, source: :anything, own_lines: "c" }
  expect sample_state().keeps_to_list(board_of(goal, id), prompt) == (goal is :lone and id == "c")
}

test "each change to a board leaves a ruling" {
  rule = "each change to a board leaves a ruling"
  lone = board_of(:lone, "a a b")
  changes = [
    (Board { ..regrouped(), goal: :lone }, Decision.counted_as("b", "a")),
    (Board { ..lone, accepted: lone.accepted + [:entry("c")] }, Decision.accepted("c")),
    (Board { ..lone, accepted: [:entry("a")] }, Decision.rejected("b")),
  ]

  for (changed, right) in changes {
    var before = sample_state()
    put_boards(edit before, "closed", [lone])
    put_ruling(edit before, right)  // An earlier ruling doesn't count.
    expect broken_by("host", before: before, db => put_boards(edit db, "closed", [changed])) == rule

    for (_, decision) in changes {
      for (round_id, position) in [("closed", 0), ("closed", 1), ("open", 0)] {
        broken = broken_by("host", before: before, db => {
          put_boards(edit db, "closed", [changed])
          put_ruling(edit db, decision, round_id, position)
        })

        is_right = decision == right and round_id == "closed" and position == 0
        expect if is_right { broken is none } else { broken == rule }
      }
    }
  }
}

test "a ruling names its host, and stays on record" {
  ruling = Ruling { host_id: "host", at: Moment.epoch(), position: 0, decision: :set_apart("b") }
  anns = Ruling { ..ruling, host_id: "ann" }
  key: (Text, Text) = ("closed", "1")
  expect is_allowed("host", db => db.rulings.put(key, ruling))
  expect not is_allowed(each("host", "ann"), db => db.rulings.put(key, anns))
  expect not is_allowed("host", now: closing, db => db.rulings.put(key, ruling))

  var ruled = sample_state()
  ruled.rulings.put(key, ruling)
  expect not is_allowed("host", before: ruled, db => db.rulings.remove(key))
}
