// A cast, a list and a draft from an invented series, so that a new club can try the game at once.
import calls
import server/backend { Staff, Tx }
import ./access
import ./entry { Entry, Source }
import ./drafts
import ./lists
import ./round { Plan, Prompt }
import ./state { State }

const crew: List<Entry> = [
  Entry { name: "Mara Quill", nicknames: ["Mara", "The Captain", "Cap", "Quill"] },
  Entry { name: "Mira Quill", nicknames: ["Mira", "The Navigator", "Quill"] },
  Entry { name: "Pip Tolliver", nicknames: ["Pip", "Tolliver", "Pipsqueak"] },
  Entry { name: "Dr. Zoë Okafor", nicknames: ["Zoë", "Okafor", "Doc"] },
  Entry { name: "Gus Halloran", nicknames: ["Gus", "Halloran", "Cookie"] },
  Entry { name: "Barnacle", nicknames: ["The Cat", "Barney"] },
]

const villains: List<Entry> = [
  Entry { name: "Lord Ambrose Vane", nicknames: ["Ambrose", "Vane", "Lord Vane"] },
  Entry { name: "The Lamplighter", nicknames: ["Old Wick"] },
  Entry { name: "Sister Juniper", nicknames: ["Juniper", "The Nun"] },
]

const episodes: List<Entry> = [
  Entry { name: "First Light", nicknames: ["Episode 1", "The Pilot"] },
  Entry { name: "A Mutiny of One", nicknames: ["Episode 2", "Mutiny"] },
  Entry { name: "Fog Over Gull Rock", nicknames: ["Episode 3", "The Fog"] },
  Entry { name: "The Last Lantern", nicknames: ["Episode 4", "The Finale"] },
]

// Returns the draft's id.
export mutation load(host: Staff, edit db: State, edit tx: Tx) -> Text {
  if not access.entries_on(db, :cast).is_empty() {
    fail calls.invalid("This club already has a cast.")
  }

  crew_ids = add_all(edit db, edit tx, :cast, crew)
  villain_ids = add_all(edit db, edit tx, :cast, villains)
  episode_list = Source.list(lists.create(host, edit db, edit tx, "Lanternfall episodes"))
  _ = add_all(edit db, edit tx, episode_list, episodes)
  drafts.create(host, edit db, edit tx, first_plan(crew_ids, villain_ids, episode_list))
}

fn add_all(edit db: State, edit tx: Tx, list: Source, entries: [Entry]) -> List<Text> {
  var ids = List<Text>()
  for added in entries {
    id = tx.new_id()
    db.entries.insert(id, Entry { ..added, list })
    ids.push(id)
  }

  ids
}

fn first_plan(crew_ids: [Text], villain_ids: [Text], episode_list: Source) -> Plan {
  Plan {
    title: "Lanternfall: All aboard",
    prompts: [
      Prompt { id: 1, question: "Name the best sidekick" },
      Prompt { id: 2, question: "Name a member of the crew", goal: :lone, accepted: crew_ids },
      Prompt { id: 3, question: "Who deserves a spin-off?" },
      Prompt { id: 4, question: "Name a villain", goal: :lone, accepted: villain_ids },
      Prompt { id: 5, question: "Which episode would you show a friend?", source: episode_list },
      Prompt { id: 6, question: "What would you pack for the voyage?", source: :anything },
      Prompt {
        id: 7,
        question: "Name something in the captain's cabin",
        goal: :lone,
        source: :anything,
        own_lines: "Spyglass | Telescope\nCompass\nLogbook | Log",
      },
    ],
  }
}
