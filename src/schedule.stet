// Posting a round, and deciding when it closes.
import calls { Edit, Seen }
import server/backend { Staff, Tx }
import ./access
import ./round { Plan, Round }
import ./state { State }

export mutation post(
  host: Staff,
  edit db: State,
  edit tx: Tx,
  id: Text,
  seen: Seen<Plan>,
  closes: Moment,
) {
  plan = access.draft(db, host, id).plan
  seen.check_unchanged(plan)
  check_closing_time(closes, tx.now)
  for i, prompt in plan.prompts {
    if prompt.goal is :lone and prompt.accepted.is_empty() {
      fail calls.invalid("Prompt {i + 1} needs at least one accepted answer.")
    }
  }

  db.rounds.put(id, Round { plan, stage: :open(closes) })
}

export mutation move_closing(
  host: Staff,
  edit db: State,
  edit tx: Tx,
  id: Text,
  change: Edit<Moment>,
) -> Moment {
  saved = access.hosted_round(db, host, id)
  closes = change.over(saved.check_open(tx.now))
  check_closing_time(closes, tx.now)
  db.rounds.put(id, Round { ..saved, stage: :open(closes) })
  closes
}

// Makes a draft of a round that nobody has answered, and returns its id. That's a new one, so that
// a screen which still shows the old prompts can't answer the rewritten ones.
export mutation take_back(host: Staff, edit db: State, edit tx: Tx, id: Text) -> Text {
  saved = access.hosted_round(db, host, id)
  saved.check_open(tx.now)
  if db.sheets.count_under(id) > 0 {
    fail calls.invalid("Someone has answered, so this round can't be taken back.")
  }

  draft_id = tx.new_id()
  db.rounds.insert(draft_id, Round { plan: saved.plan })
  db.rounds.remove(id)
  draft_id
}

// A time that's over a year away is most likely a slip in the year.
fn check_closing_time(closes: Moment, now: Moment) {
  if closes <= now {
    fail calls.invalid("That time has already passed.", field: "closes")
  }

  if closes > now + 24h * 366 {
    fail calls.invalid("Choose a time within a year.", field: "closes")
  }
}
