// What the server saves, and the rules that it follows. Rows are held in memory, and each change is
// synced to a log on disk before the reply is sent.
import server/members
import server/private_rows { Private }
import server/saved_state
import server/store
import ./access
import ./board { Board, Decision, Ruling }
import ./entry { Entry, SavedList }
import ./roles { Role }
import ./round { AnswerText, Prompt, Round, Sheet }
import ./scoring { Scores }

// A form shows the message that follows each `where`.
pub type UserName = Text
  where not it.is_blank() and it.char_count() <= 100, "Enter a name of up to 100 characters."

pub data RoundIndexes { closes: store.Due }

pub RoundIndexes is store.Indexes<Text, Round> {
  fn add_keys(edit self, _id: Text, saved: Round) {
    if saved.stage is :open(at) { @closes.add(at) }
  }
}

// access.stet says who may see which of these rows.
pub type State {
  // By user id. Show these to others, and not email addresses.
  pub names: store.Table<Text, UserName> = store.Table(),
  pub lists: store.Table<Text, SavedList> = store.Table(),
  pub entries: store.Table<Text, Entry> = store.Table(),
  pub rounds: store.Table<Text, Round, store.InMemory, RoundIndexes> = store.Table(),

  // By round id and player id.
  pub sheets: store.Table<(Text, Text), Private<Sheet>> = store.Table(),

  // By round id. A closed round has a board for each prompt. Its scores follow from those, and are
  // saved so that the leaderboard needn't score every round again.
  pub boards: store.Table<Text, List<Board>> = store.Table(),
  pub scores: store.Table<Text, Scores> = store.Table(),

  // By round id, and then in the order that they were made.
  pub rulings: store.Table<(Text, Text), Ruling> = store.Table(),
}

pub State is store.Tables { entries as "characters" }

pub const database = saved_state.Database<State>.new()

// Users sign in with an email address that they've shown is theirs. Their session is in a cookie.
pub const store_options: saved_state.Options = saved_state.Options {
  members: members.Options {
    token_transport: :cookie,
    names: :confirmed_emails,
    // So that an admin who leaves can be removed by another. Any admin can then demote or disable
    // the rest.
    top_role: Role.admin.rank(),
  },
}

pub State is saved_state.Stored {
  keeps_members = true
  keeps_jobs = true
  staff_role = Role.host.rank()  // The lowest rank for an export that takes `Staff`.

  // This runs after every change, whichever mutation, job or sign-up made it. If a rule is broken,
  // nothing is saved. Each `proved require` shows that nothing in this program can break its rule.
  fn rules(before: State, after: State, edit tx: saved_state.Tx) {
    State { names, lists, entries, rounds, sheets, boards, scores, rulings } = after
    is_host = tx.role >= Role.host.rank()

    // ## People

    only_own_name = names.all_changes(before.names, (member_id, _, _) => member_id == tx.user_id)
    tx.guard_rule("only a host can set someone else's name", only_own_name or is_host)

    // ## Lists

    hosts_edit_lists = lists.all_changes(before.lists, (_, _, _) => is_host)
      and entries.all_changes(before.entries, (_, _, _) => is_host)
    kept_hosts_edit_lists = tx.keeps_rule("only a host changes a list", hosts_edit_lists)
    proved require kept_hosts_edit_lists

    // Past results name lists and entries by these rows.
    rows_stay = lists.all_changes(before.lists, (_, _, saved) => saved is not none)
      and entries.all_changes(before.entries, (_, _, saved) => saved is not none)
    kept_rows_stay = tx.keeps_rule("a list's or an entry's row is never removed", rows_stay)
    proved require kept_rows_stay

    entries_stay = entries.all_changes(before.entries, (_, old_entry, new_entry) => {
      old_entry is none or new_entry?.list == old_entry?.list
    })

    kept_entries_stay = tx.keeps_rule("an entry never moves to another list", entries_stay)
    proved require kept_entries_stay

    lists_are_same = lists.all_changes(before.lists, (_, _, _) => false)
      and entries.all_changes(before.entries, (_, _, _) => false)
    results_stay = boards.all_changes(before.boards, (_, _, _) => lists_are_same)
      and scores.all_changes(before.scores, (_, _, _) => lists_are_same)
    kept_results_stay =
      tx.keeps_rule("no change to a list alters any groups or scores", results_stay)
    proved require kept_results_stay

    // ## Rounds

    hosts_run_rounds = rounds.all_changes(before.rounds, (_, old_round, new_round) => {
      is_due = old_round?.stage is some(:open(closes)) and closes <= tx.now
      is_host or (is_due and new_round?.stage is some(:closed(_)))
    })

    kept_hosts_run_rounds =
      tx.keeps_rule("only a host or the clock changes a round", hosts_run_rounds)
    proved require kept_hosts_run_rounds

    // A host may still take back a round that nobody has answered.
    prompts_stay = rounds.all_changes(before.rounds, (id, old_round, new_round) => {
      was = old_round else return true
      if was.stage is :draft { return true }
      now = new_round else return was.stage is :open(_) and sheets.count_under(id) == 0
      now.plan == was.plan and now.stage is not :draft
    })

    kept_prompts_stay = tx.keeps_rule("a posted round's prompts never change", prompts_stay)
    proved require kept_prompts_stay

    // ## Answers

    only_own_sheet = sheets.all_changes(before.sheets, ((_, player_id), _, sheet) => {
      player_id == tx.user_id and not is_host and (sheet is none or sheet?.owner == player_id)
    })

    kept_only_own_sheet =
      tx.keeps_rule("only a player can give or change their answers", only_own_sheet)
    proved require kept_only_own_sheet

    in_time = sheets.all_changes(before.sheets, ((round_id, _), _, _) => {
      before.rounds.get(round_id)?.stage is some(:open(closes)) and tx.now < closes
    })

    kept_in_time = tx.keeps_rule("answers change only while their round is open", in_time)
    proved require kept_in_time

    // ## Closing

    stays_closed = rounds.all_changes(
      before.rounds,
      (_, old_round, new_round) => match old_round?.stage {
        some(:closed(_)) => false
        some(:open(closes)) if closes <= tx.now => new_round?.stage is some(:closed(_))
        else => true
      },
    )
    kept_stays_closed = tx.keeps_rule("a round never reopens", stays_closed)
    proved require kept_stays_closed

    after_closing =
      boards.all_changes(before.boards, (id, _, _) => rounds.get(id)?.stage is some(:closed(_)))
    kept_after_closing =
      tx.keeps_rule("answers are only revealed once their round has closed", after_closing)
    proved require kept_after_closing

    from_sheets = boards.all_changes(before.boards, (id, old_boards, new_boards) => {
      (none, some(first)) = (old_boards, new_boards) else return true
      prompts = rounds.get(id)?.plan.prompts else return false
      shows_sheets(first, prompts, access.revealed_sheets(after, id))
    })

    kept_from_sheets =
      tx.keeps_rule("a round's first boards show its prompts and sheets", from_sheets)
    proved require kept_from_sheets

    // ## Groups and scores

    rescored = boards.all_changes(before.boards, (id, _, _) => after.is_scored(id))
      and scores.all_changes(before.scores, (id, _, _) => after.is_scored(id))
    kept_rescored = tx.keeps_rule("a round's scores are those of its groups", rescored)
    proved require kept_rescored

    only_regrouped = boards.all_changes(before.boards, (_, old_boards, new_boards) => {
      was = old_boards else return true
      is_host
        and new_boards is some(now)
        and now.size == was.size
        and every i, saved in now { saved.is_same_but_for_rulings(was[i]) }
    })

    kept_only_regrouped =
      tx.keeps_rule("only a host regroups answers, and nobody rewrites them", only_regrouped)
    proved require kept_only_regrouped

    // A proof starts from any rows at all, so this lets off boards that were already split.
    not_split = boards.all_changes(before.boards, (_, old_boards, new_boards) => {
      keep_alike_together(new_boards else []) or not keep_alike_together(old_boards else [])
    })

    kept_not_split = tx.keeps_rule("answers that are spelled alike stay together", not_split)
    proved require kept_not_split

    // This too lets off boards that had already strayed.
    on_own_lists = boards.all_changes(before.boards, (id, old_boards, new_boards) => {
      prompts = rounds.get(id)?.plan.prompts else return false
      after.keeps_to_lists(new_boards else [], prompts)
        or not after.keeps_to_lists(old_boards else [], prompts)
    })

    kept_on_own_lists =
      tx.keeps_rule("an answer only counts as an entry of its prompt's list", on_own_lists)
    proved require kept_on_own_lists

    // ## Rulings

    on_record = boards.all_changes(before.boards, (id, old_boards, new_boards) => {
      (some(was), some(now)) = (old_boards, new_boards) else return true
      every i in 0..min(was.size, now.size) {
        now[i].is_explained_by(was[i], after.decisions_since(before, id, i))
      }
    })

    kept_on_record = tx.keeps_rule("each change to a board leaves a ruling", on_record)
    proved require kept_on_record

    only_added = rulings.all_changes(before.rulings, (_, old_ruling, ruling) => {
      old_ruling is none and is_host and ruling?.host_id == tx.user_id and ruling?.at == tx.now
    })

    kept_only_added = tx.keeps_rule("a ruling names its host, and stays on record", only_added)
    proved require kept_only_added

    // ## The invariants

    // No change relies on `invariants` to refuse it.
    if not tx.skips_proof {
      proved require if before.is_valid() { after.is_valid() }
    }
  }

  // These run after every change too, and a new release tests them on the rows that it starts with.
  fn invariants(before: State, after: State, edit checks: saved_state.Checks) {
    State { rounds, boards, scores, .. } = after
    rounds_agree = rounds.all_changes(before.rounds, (id, _, _) => after.has_results_due(id))
    boards_agree = boards.all_changes(before.boards, (id, _, _) => after.has_results_due(id))
    scores_agree = scores.all_changes(before.scores, (id, _, _) => after.has_results_due(id))
    checks.guard_rule(
      "a round has boards and scores just if it has closed",
      rounds_agree and boards_agree and scores_agree,
    )
    proved require if before.is_valid() and checks.have_passed() { after.is_valid() }
  }
}

// The leaderboard and the rulings rely on this.
pub spec fn State.is_valid(self) -> Bool {
  every id: Text { @is_valid_round(id) }
}

spec fn State.is_valid_round(self, id: Str) -> Bool {
  is_closed = @rounds.row(id)?.stage is some(:closed(_))
  (@scores.row(id) is not none) == is_closed
    and (@boards.row(id) is not none) == is_closed
    and (not is_closed or @boards.row(id)?.size == @rounds.row(id)?.plan.prompts.size)
}

pub proof fn new_state_is_valid() { claim State {}.is_valid() }

// A closed round has scores, and a board for each prompt. Any other has neither.
fn State.has_results_due(self, round_id: Str) -> Bool {
  claim result == @is_valid_round(round_id)

  if @rounds.get(round_id) is some(saved) and saved.stage is :closed(_) {
    @scores.has(round_id) and @boards.get(round_id)?.size == saved.plan.prompts.size
  } else {
    not @scores.has(round_id) and not @boards.has(round_id)
  }
}

fn State.is_scored(self, round_id: Str) -> Bool {
  @boards.get(round_id) is some(boards) and @scores.get(round_id) == scoring.scores_of(boards)
}

fn keep_alike_together(boards: [Board]) -> Bool { boards.all(it => it.keeps_alike_together()) }

// Whether each entry that an answer counts as, or waits between, is on its own prompt's list.
pub fn State.keeps_to_lists(self, boards: [Board], prompts: [Prompt]) -> Bool {
  every i in 0..min(boards.size, prompts.size) { @keeps_to_list(boards[i], prompts[i]) }
}

pub fn State.keeps_to_list(self, saved: Board, prompt: Prompt) -> Bool {
  own_list = prompt.own_list()
  saved.answers.all(answer => answer.place.entry_ids().all(id => if prompt.source is :anything {
    own_list.any(it => it.name == id)
  } else {
    @entries.get(id)?.list == prompt.source
  }))
}

// What a change has put on record about one prompt.
fn State.decisions_since(self, before: State, round_id: Str, position: Int) -> List<Decision> {
  claim every key: (Text, Text) {
    if key.0 == round_id and before.rulings.row(key) is none and @rulings.row(key) is some(added) {
      added.position != position or result.has(added.decision)
    }
  }

  @rulings.all()
    .under(round_id)
    .to_list()
    .filter(((key, ruling)) => ruling.position == position and not before.rulings.has(key))
    .map(((_, ruling)) => copy ruling.decision)
}

// Whether each prompt has a board with just the answers that the players saved for it.
pub fn shows_sheets(boards: [Board], prompts: [Prompt], sheets: [(Text, Sheet)]) -> Bool {
  boards.size == prompts.size and every i, prompt in prompts {
    boards[i].is_for(prompt) and boards[i].as_typed() == answers_to(prompt, sheets)
  }
}

fn answers_to(prompt: Prompt, sheets: [(Text, Sheet)]) -> List<(Text, AnswerText)> {
  sheets.filter_map(
    ((player_id, sheet)) => some((copy player_id, copy try sheet.answers.get(prompt.id)))
  )
}
