// The entries on each list and their nicknames, which the hosts keep.
import calls { Edit, Seen }
import json { Json }
import server/backend { Staff, Tx, User }
import ./access
import ./entry { Entry, EntryName, Nicknames, Source, TakenNames }
import ./matching { Target }
import ./pasting
import ./prompt_lists
import ./reading { spelling_of }
import ./state { State }

pub data Names { name: EntryName, nicknames: Nicknames = [] }
pub data ShownEntry { key id: Text, names: Names }

// `shared` has those of the names that another entry on the list goes by too.
pub data ListedEntry { entry: ShownEntry, shared: List<EntryName> }

// A tab that was opened under an earlier release still reads it by that name.
pub ListedEntry is Json { entry as "member" }

fn ShownEntry.new(id: Str, saved: Entry) -> ShownEntry {
  ShownEntry { id, names: Names { name: saved.name, nicknames: saved.nicknames } }
}

pub fn targets(db: State, list: Source) -> List<Target> {
  claim every target in result {
    db.entries.row(target.id) is some(saved)
      and saved.list == list
      and not saved.is_removed
      and target == Target(target.id, saved)
  }

  claim every target in result { target.has_each_spelling() }
  claim every id: Text {
    if db.entries.row(id) is some(saved) and saved.list == list and not saved.is_removed {
      result.has(Target(id, saved))
    }
  }

  access.entries_on(db, list).map(((id, saved)) => Target(id, saved))
}

export query on_list(_user: User, db: State, list: Source) -> List<ListedEntry> {
  access.check_list(db, list)
  var users_of = Map<Text, Int>()
  for target in targets(db, list) {
    for name in target.readings { users_of.get_or_insert(name.spelling, 0) += 1 }
  }

  access.entries_on(db, list).map(((id, saved)) => ListedEntry {
    entry: ShownEntry(id, saved),
    shared: saved.all_names().filter(name => users_of.get(spelling_of(name)) != 1),
  })
}

// The names of the entries that this answer would be closest to if a round closed now.
export query try_answer(_user: User, db: State, list: Source, answer: EntryName) -> List<Text> {
  access.check_list(db, list)
  matching.closest_to_typed(answer, targets(db, list)).map(id => prompt_lists.name_of(db, list, id))
}

export mutation add(_host: Staff, edit db: State, edit tx: Tx, list: Source, names: Names) -> Text {
  access.check_list(db, list)
  id = tx.new_id()
  check_name_is_free(db, list, id, names.name)
  db.entries.insert(id, Entry { name: names.name, nicknames: names.nicknames, list })
  id
}

// Adds an entry for each line, or none if any line is refused.
export mutation paste(_host: Staff, edit db: State, edit tx: Tx, list: Source, lines: Text) {
  access.check_list(db, list)
  if lines.is_blank() { fail calls.invalid("Enter at least one name.") }
  pasted = pasting.new_entries(lines, list, names_of(access.entries_on(db, list)), 500) catch bad {
    fail calls.invalid("Line {bad.number}: {bad.reason}")
  }

  for added in take pasted { db.entries.insert(tx.new_id(), added) }
}

export mutation update(_host: Staff, edit db: State, id: Text, change: Edit<Names>) -> Names {
  saved = access.listed_entry(db, id)
  names = change.over(ShownEntry(id, saved).names)
  check_name_is_free(db, saved.list, id, names.name)
  db.entries.put(id, Entry { ..saved, name: names.name, nicknames: names.nicknames })
  names
}

export mutation remove(_host: Staff, edit db: State, seen: Seen<ShownEntry>) {
  id = seen.value.id
  saved = access.listed_entry(db, id)
  seen.check_unchanged(ShownEntry(id, saved))
  check_not_accepted(db, saved.list, id)
  db.entries.put(id, Entry { ..saved, is_removed: true })
}

fn check_name_is_free(db: State, list: Source, id: Str, name: Str) {
  others = access.entries_on(db, list).filter(((other_id, _)) => other_id != id)
  if names_of(others).clash_with(name) is some(reason) { fail calls.invalid(reason, field: "name") }
}

fn names_of(listed: [(Text, Entry)]) -> TakenNames {
  TakenNames(listed.map(((_, saved)) => copy saved.name))
}

// Removing an accepted entry before closing would make a right answer wrong.
fn check_not_accepted(db: State, list: Source, id: Str) {
  subject = if list is :cast { "They're" } else { "It's" }
  for saved in db.rounds.all().values() {
    if saved.stage is not :closed(_) and saved.plan.prompts.any(prompt => prompt.accepted.has(id)) {
      fail calls.invalid(
        "{subject} an accepted answer in “{saved.plan.title}”, which hasn't closed."
      )
    }
  }
}
