// A player's own answers to a round.
import calls { Edit }
import server/backend { Tx, User }
import server/private_rows { Private }
import ./access
import ./round { AnswerText, Plan, Sheet }
import ./state { State }

// There's one for each prompt, and its text is blank if the player has skipped that.
pub data Line { key prompt_id: Int, text: AnswerText }

export query mine(user: User, db: State, id: Text) -> List<Line> {
  lines_of(access.round_for(db, user, id).plan, access.own_sheet(db, user, id))
}

// Clearing every answer takes the player out of the round.
export mutation save(
  user: User,
  edit db: State,
  edit tx: Tx,
  id: Text,
  change: Edit<List<Line>>,
) -> List<Line> {
  plan = access.round_to_answer(db, tx, id).plan
  sheet = sheet_of(plan, change.over(lines_of(plan, access.own_sheet(db, user, id))))
  if sheet.answers.is_empty() {
    db.sheets.remove((id, tx.user_id))
  } else {
    db.sheets.put((id, tx.user_id), Private(tx.user_id, sheet))
  }

  lines_of(plan, sheet)
}

fn lines_of(plan: Plan, sheet: Sheet) -> List<Line> {
  plan.prompts.map(prompt => Line {
    prompt_id: prompt.id,
    text: sheet.answers.get(prompt.id) else "",
  })
}

fn sheet_of(plan: Plan, lines: [Line]) -> Sheet {
  claim succeeds == (lines.map(line => line.prompt_id) == plan.prompts.map(prompt => prompt.id))

  // It has only what was typed, and leaves out only what's blank.
  claim if succeeds {
    every prompt_id, text in result.answers { lines.has(Line { prompt_id, text }) }
  }

  claim if succeeds {
    every line in lines { line.text.is_blank() or result.answers.has(line.prompt_id) }
  }

  if lines.map(line => line.prompt_id) != plan.prompts.map(prompt => prompt.id) {
    fail calls.invalid("Those answers don't fit this round's prompts.")
  }

  var sheet = Sheet {}
  for line in lines {
    if not line.text.is_blank() { sheet.answers[line.prompt_id] = line.text }
  }

  sheet
}
