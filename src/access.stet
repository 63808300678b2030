// Who may see and do what. Queries and mutations get their rows from these functions, and don't
// test the user themselves. An export that's only for hosts takes `Staff` in place of `User`.
import calls
import unicode
import server/backend { Staff, Tx, User }
import server/private_rows { Private }
import ./board { Board, Ruling }
import ./entry { Entry, SavedList, Source }
import ./reading
import ./roles { Role }
import ./round { Prompt, Round, Sheet }
import ./scoring { Scores }
import ./state { State }

pub fn is_host(user: User) -> Bool { user.role >= Role.host.rank() }

// ## Lists
// Everyone who is signed in may see these.

const no_such_list = "That list has been deleted."

// The lists beside the cast and their ids, in order of name.
pub fn lists(db: State) -> List<(Text, SavedList)> {
  kept = db.lists.all().to_list().filter(((_, saved)) => not saved.is_deleted)
  kept.sorted_by(((_, saved)) => unicode.name_key(saved.name))
}

pub fn saved_list(db: State, id: Str) -> SavedList {
  if db.lists.get(id) is some(saved) and not saved.is_deleted { return saved }
  fail calls.not_found(no_such_list)
}

pub fn has_list(db: State, list: Source) -> Bool {
  match list {
    :cast => true
    :list(id) => db.lists.get(id)?.is_deleted == false
    :anything => false
  }
}

pub fn check_list(db: State, list: Source) {
  if not has_list(db, list) { fail calls.not_found(no_such_list) }
}

// The entries on a list and their ids, in order of name. One that has been removed is left out,
// unless a board in `or_named_in` names it.
pub fn entries_on(db: State, list: Source, or_named_in: [Board] = []) -> List<(Text, Entry)> {
  listed = db.entries.all().to_list().filter(((id, saved)) => {
    saved.list == list and (not saved.is_removed or or_named_in.any(it => it.names_entry(id)))
  })

  listed.sorted_by(((_, saved)) => reading.spelling_of(saved.name))
}

pub fn listed_entry(db: State, id: Str) -> Entry {
  if db.entries.get(id) is some(saved) and not saved.is_removed {
    check_list(db, saved.list)
    return saved
  }

  fail calls.not_found("That entry is no longer on the list.")
}

// ## Rounds

const no_such_round = "There's no such round. The host may have taken it back."

// Players see no draft, and no accepted answers until the round has closed.
fn visible_part(user: User, take saved: Round) -> Round? {
  claim if not is_host(user) and result is some(shown) {
    shown.stage is :closed(_)
      or (shown.stage is :open(_) and every prompt in shown.plan.prompts {
        prompt.accepted.is_empty() and prompt.own_lines.is_empty()
      })
  }

  if is_host(user) or saved.stage is :closed(_) { return saved }
  if saved.stage is :draft { return none }
  for edit prompt in saved.plan.prompts {
    prompt.accepted.clear()
    prompt.own_lines = ""
  }

  saved
}

pub fn round_for(db: State, user: User, id: Str) -> Round {
  saved = db.rounds.get(id) else fail calls.not_found(no_such_round)
  visible_part(user, saved) else fail calls.not_found(no_such_round)
}

pub fn rounds_for(db: State, user: User) -> List<(Text, Round)> {
  db.rounds.all()
    .to_list()
    .filter_map(((id, saved)) => some((copy id, try visible_part(user, saved))))
}

pub fn hosted_round(db: State, _host: Staff, id: Str) -> Round {
  db.rounds.get(id) else fail calls.not_found(no_such_round)
}

pub fn draft(db: State, host: Staff, id: Str) -> Round {
  saved = hosted_round(db, host, id)
  if saved.stage is not :draft { fail calls.forbidden("This round has already been posted.") }
  saved
}

// ## Answers

// The rules would hold if every answer were refused, so this claims exactly when one is taken.
pub fn round_to_answer(db: State, tx: Tx, id: Str) -> Round {
  claim succeeds
    == (tx.role < Role.host.rank()
      and db.rounds.row(id) is some(found)
      and found.stage is :open(closes)
      and tx.now < closes)

  if tx.role >= Role.host.rank() {
    fail calls.forbidden("Hosts don't play, since they know the accepted answers.")
  }

  saved = db.rounds.get(id) else fail calls.not_found(no_such_round)
  if saved.stage is :draft { fail calls.not_found(no_such_round) }
  saved.check_open(tx.now)
  saved
}

// It's empty if they haven't answered.
pub fn own_sheet(db: State, user: User, round_id: Str) -> Sheet {
  claim result.answers.is_empty() or db.sheets.row((round_id, user.id))?.owner == user.id

  stored = db.sheets.get((round_id, user.id)) else return Sheet {}
  stored.read(private_rows.read_as(user.id)) else Sheet {}
}

// Each player's id and sheet. This is the only way to read someone else's.
pub fn revealed_sheets(db: State, round_id: Str) -> List<(Text, Sheet)> {
  claim result.is_empty() or db.rounds.row(round_id)?.stage is some(:closed(_))

  // Once it has closed, these are just the round's saved sheets, each under its player's id.
  claim every (player_id, sheet) in result {
    db.sheets.row((round_id, player_id)) is some(stored) and identical(inside(stored), some(sheet))
  }

  claim if db.rounds.row(round_id)?.stage is some(:closed(_)) {
    every player_id: Text {
      db.sheets.row((round_id, player_id)) is none or result.any(((id, _)) => id == player_id)
    }
  }

  claim result.all_distinct(((player_id, _)) => player_id)

  if db.rounds.get(round_id)?.stage is not some(:closed(_)) { return [] }
  db.sheets.keys_in(:under(round_id)).map(key => {
    stored = db.sheets.get(key) else panic("its key was just found")
    sheet = stored.read(private_rows.read_as(stored.owner)) else panic("its owner can read it")
    (copy key.1, copy sheet)
  })
}

spec fn inside(stored: Private<Sheet>) -> Sheet? { stored.read(private_rows.read_as(stored.owner)) }

// Everyone may know who has answered, though not what.
pub fn player_ids(db: State, round_id: Str) -> List<Text> {
  db.sheets.all().under(round_id).keys().map(((_, player_id)) => copy player_id)
}

pub fn player_count(db: State, round_id: Str) -> Int { db.sheets.count_under(round_id) }

// ## Results
// Everyone who is signed in may see these, since a round has none until it closes.

pub fn boards(db: State, round_id: Str) -> List<Board>? { db.boards.get(round_id) }
pub fn scores(db: State, round_id: Str) -> Scores? { db.scores.get(round_id) }

spec fn saved_points(db: State, round_id: Str, player_id: Str) -> Int {
  db.scores.row(round_id)?.points.get(player_id) else 0
}

// A player's points in all of the closed rounds.
pub spec fn saved_total(db: State, player_id: Str) -> Int {
  db.rounds.entries().sum(((id, saved)) => {
    if saved.stage is :closed(_) { saved_points(db, id, player_id) } else { 0 }
  })
}

// The scores of each closed round, with the one that closed earliest first.
pub fn scores_by_closing(db: State) -> List<Scores> {
  claim every player_id: Text {
    result.sum(it => it.points.get(player_id) else 0) == saved_total(db, player_id)
  }

  closings(db).map(((_, id)) => db.scores.get(id) else panic("closing a round scores it"))
}

// The boards of the prompts on this list, in the latest `round_count` closed rounds that have one.
pub fn latest_boards_on(db: State, _host: Staff, list: Source, round_count: Size) -> List<Board> {
  claim every saved in result { is_board_on(db, list, saved) }

  var found = List<Board>(), rounds_found = 0
  for (_, id) in reverse closings(db) {
    if rounds_found == round_count { break }
    saved = db.boards.get(id) else panic("closing a round saves its boards")
    on_list = saved.filter(it => it.source == list)
    if not on_list.is_empty() { rounds_found += 1 }
    found.append(on_list)
  }

  found
}

pub spec fn is_board_on(db: State, list: Source, saved: Board) -> Bool {
  saved.source == list and any id: Text { db.boards.row(id) is some(boards) and boards.has(saved) }
}

// When each closed round closed, and its id, in order.
fn closings(db: State) -> List<(Moment, Text)> {
  claim every player_id: Text {
    result.sum(((_, id)) => saved_points(db, id, player_id)) == saved_total(db, player_id)
  }

  closed = db.rounds.all().to_list().filter_map(((id, saved)) => if saved.stage is :closed(at) {
    some((at, copy id))
  } else {
    none
  })

  closed.sorted()
}

// The earliest comes first.
pub fn rulings(db: State, round_id: Str) -> List<((Text, Text), Ruling)> {
  db.rulings.all().under(round_id).to_list()
}

// Returns the prompt at `position`, and all of the round's boards.
pub fn boards_to_rule_on(
  db: State,
  host: Staff,
  round_id: Str,
  position: Int,
) -> (Prompt, List<Board>) {
  ruled = hosted_round(db, host, round_id)
  if ruled.stage is not :closed(_) { fail calls.invalid("That round hasn't closed yet.") }

  saved = boards(db, round_id) else panic("closing a round saves its boards")
  if not (0 <= position < saved.size) { fail calls.not_found("There's no such prompt.") }
  (copy ruled.plan.prompts[position], saved)
}
