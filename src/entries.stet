// The entries on each list and their nicknames, which the hosts keep.
import calls { Edit, Seen }
import server/backend { Staff, Tx, User }
import ./access
import ./entry { Entry, EntryName, Nicknames, Source }
import ./matching { Target }
import ./state { State }
import ./typos { letters_of, spelling_of }

pub data Names { name: EntryName, nicknames: Nicknames = [] }
pub data Member { key id: Text, names: Names }

// `shared` has those of the names that another entry on the list goes by too.
pub data ListedMember { member: Member, shared: List<EntryName> }

fn Member.new(id: Str, saved: Entry) -> Member {
  Member { id, names: Names { name: saved.name, nicknames: saved.nicknames } }
}

pub fn targets(db: State, list: Source) -> List<Target> {
  access.entries_on(db, list).map(((id, saved)) => Target(id, saved))
}

// This also finds an entry that has been taken off its list.
pub fn name_of(db: State, id: Str) -> Text {
  db.entries.get(id)?.name else panic("an entry's row is never removed")
}

export query on_list(_user: User, db: State, list: Source) -> List<ListedMember> {
  access.check_list(db, list)
  var users_of = Map<Text, Int>()
  for target in targets(db, list) {
    for spelling in target.spellings { users_of.get_or_insert(spelling, 0) += 1 }
  }

  access.entries_on(db, list).map(((id, saved)) => ListedMember {
    member: Member(id, saved),
    shared: saved.all_names().filter(name => users_of.get(spelling_of(name)) != 1),
  })
}

// The names of the entries that this answer would be closest to if a round closed now.
export query try_answer(_user: User, db: State, list: Source, answer: EntryName) -> List<Text> {
  access.check_list(db, list)
  matching.closest_to_typed(answer, targets(db, list)).map(id => name_of(db, id))
}

export mutation add(_host: Staff, edit db: State, edit tx: Tx, list: Source, names: Names) -> Text {
  access.check_list(db, list)
  id = tx.new_id()
  check_name_is_free(db, list, id, names.name)
  db.entries.insert(id, Entry { name: names.name, nicknames: names.nicknames, list })
  id
}

export mutation update(_host: Staff, edit db: State, id: Text, change: Edit<Names>) -> Names {
  saved = access.listed_entry(db, id)
  names = change.over(Member(id, saved).names)
  check_name_is_free(db, saved.list, id, names.name)
  db.entries.put(id, Entry { ..saved, name: names.name, nicknames: names.nicknames })
  names
}

export mutation remove(_host: Staff, edit db: State, seen: Seen<Member>) {
  id = seen.value.id
  saved = access.listed_entry(db, id)
  seen.check_unchanged(Member(id, saved))
  check_not_accepted(db, id)
  db.entries.put(id, Entry { ..saved, is_removed: true })
}

fn check_name_is_free(db: State, list: Source, id: Str, name: Str) {
  for (other_id, other) in access.entries_on(db, list) {
    is_same =
      spelling_of(other.name) == spelling_of(name) or letters_of(other.name) == letters_of(name)
    if other_id != id and is_same {
      fail calls.invalid("{other.name} is already on the list.", field: "name")
    }
  }
}

// Removing an accepted entry before closing would make a right answer wrong.
fn check_not_accepted(db: State, id: Str) {
  for saved in db.rounds.all().values() {
    if saved.stage is not :closed(_) and saved.plan.prompts.any(prompt => prompt.accepted.has(id)) {
      fail calls.invalid("They're an accepted answer in “{saved.plan.title}”, which hasn't closed.")
    }
  }
}
