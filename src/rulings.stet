// A host's rulings on a closed round. Each one rescores the round, and is shown to the whole club.
import calls { Seen }
import server/backend { Staff, Tx, User }
import ./access
import ./account
import ./board { Board, Decision, Group, Ruling }
import ./group_names
import ./prompt_lists
import ./results { GroupResult, NamedGroup, Spelled }
import ./round { Prompt }
import ./scoring
import ./state { State }

pub data ShownRuling { key id: Text, host: Text, at: Moment, position: Int, decision: Decision }

// The latest comes first.
export query of_round(_user: User, db: State, id: Text) -> List<ShownRuling> {
  access.rulings(db, id).reversed().map((((_, ruling_id), ruling)) => ShownRuling {
    id: ruling_id,
    host: account.name_of(db, ruling.host_id),
    at: ruling.at,
    position: ruling.position,
    decision: ruling.decision,
  })
}

// The entries that an answer to the prompt at `position` may be counted as.
export query entries_for(host: Staff, db: State, id: Text, position: Int) -> List<NamedGroup> {
  (prompt, boards) = access.boards_to_rule_on(db, host, id, position)
  prompt_lists.ids_to_rule_for(db, prompt, boards)
    .map(it => results.named_entry(db, prompt.source, it))
}

// Moves the answers that are spelled like `seen` to a group, or with none to a new one of their
// own.
export mutation regroup(
  host: Staff,
  edit db: State,
  edit tx: Tx,
  id: Text,
  position: Int,
  seen: Seen<Spelled>,
  to: Group?,
) {
  var (prompt, boards) = access.boards_to_rule_on(db, host, id, position)
  answer = results.spelled(db, boards[position].answers, seen.value.spelling)
    else fail calls.not_found("Nobody gave that answer.")
  seen.check_unchanged(answer)

  decision = decide_move(db, id, prompt, boards, position, answer, to)
  (group, ruling_id) = match to {
    some(chosen) => (copy chosen, tx.new_id())
    none => group_names.new_group(edit tx)
  }

  spec was = boards[position]
  boards[position].regroup(answer.spelling, group)
  prove if db.keeps_to_list(was, prompt) { db.keeps_to_list(boards[position], prompt) }
  save_ruling(edit db, tx, id, ruling_id, boards, position, decision)
}

fn decide_move(
  db: State,
  round_id: Str,
  prompt: Prompt,
  boards: [Board],
  position: Int,
  answer: Spelled,
  to: Group?,
) -> Decision {
  require 0 <= position < boards.size
  claim if succeeds { result is :counted_as(_, _) | :set_apart(_) }

  // An answer can go to any other group on its board, or to an entry of its prompt's list. It can
  // go to a new group unless it's the only spelling in a group of write-ins.
  claim succeeds == match to {
    none => answer.place is not :grouped(:write_in(_))
      or boards[position].answers.any(
        it => it.place == answer.place and it.spelling != answer.spelling
      )
    some(group) => answer.place != :grouped(group)
      and (boards[position].answers.any(other => other.place == :grouped(group))
        or (group is :entry(id) and prompt_lists.may_rule_for(db, prompt, boards, id)))
  }

  // What's accepted is a group, so a move that left a write-in in the same company could only
  // take its points away. It has to leave another spelling behind, or join some other group.
  claim if succeeds and answer.place is :grouped(:write_in(_)) and to is not some(:entry(_)) {
    any other in boards[position].answers {
      if to is some(group) {
        other.place == :grouped(group) and other.place != answer.place
      } else {
        other.place == answer.place and other.spelling != answer.spelling
      }
    }
  }

  saved = boards[position]
  group = to else {
    has_company =
      saved.answers.any(it => it.place == answer.place and it.spelling != answer.spelling)
    if answer.place is :grouped(:write_in(_)) and not has_company {
      fail calls.invalid("That answer already has a group of its own.")
    }

    return :set_apart(answer.text)
  }

  if answer.place == :grouped(group) { fail calls.invalid("That answer is already in that group.") }
  joined = saved.answers.filter(it => it.place == :grouped(group))
  if joined.is_empty() {
    :entry(entry_id) = group else fail calls.invalid("That group has been merged into another.")
    if not prompt_lists.ids_to_rule_for(db, prompt, boards).has(entry_id) {
      fail calls.not_found("That isn't on this prompt's list.")
    }
  }

  :counted_as(answer.text, group_names.of(db, round_id, saved, group, joined))
}

// Settles whether a group is a right answer to a lone prompt, as when a fan knows better than the
// host.
export mutation set_accepted(
  host: Staff,
  edit db: State,
  edit tx: Tx,
  id: Text,
  position: Int,
  seen: Seen<GroupResult>,
  is_accepted: Bool,
) {
  var (_, boards) = access.boards_to_rule_on(db, host, id, position)
  if boards[position].goal is :crowd { fail calls.invalid("A crowd prompt has no wrong answers.") }
  groups = results.board_result(db, id, boards[position]).groups
  shown = groups.first_where(it => it.group == seen.value.group)
    else fail calls.invalid("That group has been merged into another.")
  seen.check_unchanged(shown)
  if shown.is_accepted == is_accepted { return }

  boards[position].set_accepted(shown.group, is_accepted)
  decision: Decision = if is_accepted { :accepted(shown.name) } else { :rejected(shown.name) }
  ruling_id = tx.new_id()
  save_ruling(edit db, tx, id, ruling_id, boards, position, decision)
}

fn save_ruling(
  edit db: State,
  tx: Tx,
  id: Str,
  ruling_id: Str,
  take boards: List<Board>,
  position: Int,
  decision: Decision,
) {
  db.scores.put(id, scoring.scores_of(boards))
  db.boards.put(id, boards)
  db.rulings.insert((id, ruling_id), Ruling { host_id: tx.user_id, at: tx.now, position, decision })
}
