// Closing a round, which groups and scores its answers.
import server/backend { Staff, Tx }
import server/jobs
import ./access
import ./board { Board }
import ./grouping { Typed }
import ./prompt_lists
import ./round { Prompt, Round }
import ./scoring
import ./state { database, State }

export mutation close_now(host: Staff, edit db: State, edit tx: Tx, id: Text) {
  saved = access.hosted_round(db, host, id)
  saved.check_open(tx.now)
  close(edit db, id, saved, tx.now)
}

// Runs until the server stops. If it was down at a closing time, this catches up when it starts.
pub fn close_rounds_on_time() {
  jobs.when_due(database, db => db.rounds.times(it => it.closes), close_if_due)
}

fn close_if_due(edit db: State, edit tx: Tx, id: Str) {
  saved = db.rounds.get(id) else panic("a round that's due is there")
  if saved.stage is :open(closes) and closes <= tx.now { close(edit db, id, saved, closes) }
}

fn close(edit db: State, id: Str, saved: Round, at: Moment) {
  // These are the round's first boards, so they need no ruling.
  claim (old db).boards.row(id) is none

  db.rounds.put(id, Round { plan: saved.plan, stage: :closed(at) })
  boards = boards_for(db, id, saved)
  db.scores.insert(id, scoring.scores_of(boards))
  db.boards.insert(id, boards)
}

fn boards_for(db: State, id: Str, saved: Round) -> List<Board> {
  claim state.shows_sheets(result, saved.plan.prompts, access.revealed_sheets(db, id))
  claim db.keeps_to_lists(result, saved.plan.prompts)

  sheets = access.revealed_sheets(db, id)
  saved.plan.prompts.map(prompt => {
    typed = sheets.filter_map(((player_id, sheet)) => some(Typed {
      player_id,
      text: try sheet.answers.get(prompt.id),
    }))

    board_for(db, prompt, typed)
  })
}

fn board_for(db: State, prompt: Prompt, typed: [Typed]) -> Board {
  claim db.keeps_to_list(result, prompt)

  grouping.board_for(prompt, typed, prompt_lists.targets(db, prompt))
}
