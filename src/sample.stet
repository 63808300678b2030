// A cast and a draft from an invented series, so that a new club can try the game at once.
import calls
import server/backend { Staff, Tx }
import ./access
import ./entry { Entry }
import ./round { Plan, Prompt, Round }
import ./state { State }

const crew: List<Entry> = [
  Entry { name: "Mara Quill", nicknames: ["Mara", "The Captain", "Cap", "Quill"] },
  Entry { name: "Mira Quill", nicknames: ["Mira", "The Navigator", "Quill"] },
  Entry { name: "Pip Tolliver", nicknames: ["Pip", "Tolliver", "Pipsqueak"] },
  Entry { name: "Dr. Zoë Okafor", nicknames: ["Zoë", "Okafor", "Doc"] },
  Entry { name: "Gus Halloran", nicknames: ["Gus", "Halloran", "Cookie"] },
  Entry { name: "Barnacle", nicknames: ["The Cat", "Barney"] },
]

const villains: List<Entry> = [
  Entry { name: "Lord Ambrose Vane", nicknames: ["Ambrose", "Vane", "Lord Vane"] },
  Entry { name: "The Lamplighter", nicknames: ["Old Wick"] },
  Entry { name: "Sister Juniper", nicknames: ["Juniper", "The Nun"] },
]

// Returns the draft's id.
export mutation load(_host: Staff, edit db: State, edit tx: Tx) -> Text {
  if not access.entries_on(db, :cast).is_empty() {
    fail calls.invalid("This club already has a cast.")
  }

  crew_ids = add_all(edit db, edit tx, crew)
  villain_ids = add_all(edit db, edit tx, villains)
  id = tx.new_id()
  db.rounds.insert(id, Round { plan: first_plan(crew_ids, villain_ids) })
  id
}

fn add_all(edit db: State, edit tx: Tx, characters: [Entry]) -> List<Text> {
  var ids = List<Text>()
  for added in characters {
    id = tx.new_id()
    db.entries.insert(id, added)
    ids.push(id)
  }

  ids
}

fn first_plan(crew_ids: [Text], villain_ids: [Text]) -> Plan {
  Plan {
    title: "Lanternfall: All aboard",
    prompts: [
      Prompt { id: 1, question: "Name the best sidekick" },
      Prompt { id: 2, question: "Name a member of the crew", goal: :lone, accepted: crew_ids },
      Prompt { id: 3, question: "Who deserves a spin-off?" },
      Prompt { id: 4, question: "Name a villain", goal: :lone, accepted: villain_ids },
    ],
  }
}
