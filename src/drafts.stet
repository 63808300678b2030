// Writing a round. Only hosts see a draft, and it can be changed until it's posted.
import calls { Edit, Seen }
import server/backend { Staff, Tx }
import ./access
import ./prompt_lists
import ./round { Plan, Round }
import ./state { State }

export query next_title(_host: Staff, db: State) -> Text { "Week {db.rounds.size() + 1}" }

export query plan_of(host: Staff, db: State, id: Text) -> Plan { access.draft(db, host, id).plan }

export mutation create(_host: Staff, edit db: State, edit tx: Tx, plan: Plan) -> Text {
  id = tx.new_id()
  db.rounds.insert(id, Round { plan: tidied(db, plan) })
  id
}

export mutation save(host: Staff, edit db: State, id: Text, change: Edit<Plan>) -> Plan {
  plan = tidied(db, change.over(access.draft(db, host, id).plan))
  db.rounds.put(id, Round { plan })
  plan
}

export mutation delete(host: Staff, edit db: State, id: Text, seen: Seen<Plan>) {
  seen.check_unchanged(access.draft(db, host, id).plan)
  db.rounds.remove(id)
}

// Keeps only the accepted answers that mean something: those of a lone prompt that are on its list.
fn tidied(db: State, take plan: Plan) -> Plan {
  if Set.of(plan.prompts.map(prompt => prompt.id)).size < plan.prompts.size {
    fail calls.invalid("That round has the same prompt twice.")
  }

  for i, edit prompt in plan.prompts {
    if not prompt.has_own_list() { prompt.own_lines = "" }
    prompt.accepted = prompt_lists.ids_to_accept(db, prompt, i + 1)
  }

  plan
}
