// A host's rulings on a closed round. Each one rescores the round, and is shown to the whole club.
import calls { Seen }
import server/backend { Staff, Tx, User }
import ./access
import ./account
import ./board { Board, Decision, Group, Ruling }
import ./entry
import ./results { GroupResult, Spelled }
import ./scoring
import ./state { State }

pub data ShownRuling { key id: Text, host: Text, at: Moment, position: Int, decision: Decision }

// The latest comes first.
export query of_round(_user: User, db: State, id: Text) -> List<ShownRuling> {
  access.rulings(db, id).reversed().map((((_, ruling_id), ruling)) => ShownRuling {
    id: ruling_id,
    host: account.name_of(db, ruling.host_id),
    at: ruling.at,
    position: ruling.position,
    decision: ruling.decision,
  })
}

// Moves the answers that are spelled like `seen` to a group, or with none to a new one of their
// own.
export mutation regroup(
  host: Staff,
  edit db: State,
  edit tx: Tx,
  id: Text,
  position: Int,
  seen: Seen<Spelled>,
  to: Group?,
) {
  var boards = access.boards_to_rule_on(db, host, id, position)
  answer = results.spelled(db, boards[position].answers, seen.value.spelling)
    else fail calls.not_found("Nobody gave that answer.")
  seen.check_unchanged(answer)

  decision = decide_move(db, boards[position], answer, to)
  boards[position].regroup(answer.spelling, to else :write_in(tx.new_id()))
  save_ruling(edit db, edit tx, id, boards, position, decision)
}

fn decide_move(db: State, saved: Board, answer: Spelled, to: Group?) -> Decision {
  claim if succeeds { result is :counted_as(_, _) | :set_apart(_) }

  // An answer can go to any other group on its board, or to anyone who has ever been in the cast.
  claim succeeds == match to {
    none => true
    some(group) => answer.place != :grouped(group)
      and (saved.answers.any(other => other.place == :grouped(group))
        or (group is :entry(id) and db.entries.row(id)?.list == entry.Source.cast))
  }

  group = to else return :set_apart(answer.text)
  if answer.place == :grouped(group) { fail calls.invalid("That answer is already in that group.") }
  if not saved.answers.any(other => other.place == :grouped(group)) {
    :entry(entry_id) = group else fail calls.invalid("That group has been merged into another.")
    access.check_ever_in_cast(db, entry_id)
  }

  :counted_as(answer.text, results.group_name(db, saved, group))
}

// Settles whether a group is a right answer to a lone prompt, as when a fan knows better than the
// host.
export mutation set_accepted(
  host: Staff,
  edit db: State,
  edit tx: Tx,
  id: Text,
  position: Int,
  seen: Seen<GroupResult>,
  is_accepted: Bool,
) {
  var boards = access.boards_to_rule_on(db, host, id, position)
  if boards[position].goal is :crowd { fail calls.invalid("A crowd prompt has no wrong answers.") }
  groups = results.board_result(db, boards[position]).groups
  shown = groups.first_where(it => it.group == seen.value.group)
    else fail calls.invalid("That group has been merged into another.")
  seen.check_unchanged(shown)
  if shown.is_accepted == is_accepted { return }

  boards[position].set_accepted(shown.group, is_accepted)
  decision: Decision = if is_accepted { :accepted(shown.name) } else { :rejected(shown.name) }
  save_ruling(edit db, edit tx, id, boards, position, decision)
}

fn save_ruling(
  edit db: State,
  edit tx: Tx,
  id: Str,
  take boards: List<Board>,
  position: Int,
  decision: Decision,
) {
  db.scores.put(id, scoring.scores_of(boards))
  db.boards.put(id, boards)
  db.rulings.insert((id, tx.new_id()), Ruling {
    host_id: tx.user_id,
    at: tx.now,
    position,
    decision,
  })
}
