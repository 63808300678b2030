// The lists that hosts keep beside the cast, such as Episodes or Places.
import calls { Edit, Seen }
import unicode
import server/backend { Staff, Tx, User }
import ./access
import ./entry { ListName, SavedList, Source }
import ./state { State }

pub data ShownList { key id: Text, name: ListName }

pub data NamedSource { key source: Source, name: Text }

// This also finds a list that has been deleted.
pub fn named(db: State, source: Source) -> NamedSource {
  name: Text = match source {
    :cast => "Cast"
    :list(id) => db.lists.get(id)?.name else panic("a list's row is never removed")
    :anything => "Anything"
  }

  NamedSource { source, name }
}

export query all(_user: User, db: State) -> List<ShownList> {
  access.lists(db).map(((id, saved)) => ShownList { id, name: saved.name })
}

export mutation create(_host: Staff, edit db: State, edit tx: Tx, name: ListName) -> Text {
  id = tx.new_id()
  check_name_is_free(db, id, name)
  db.lists.insert(id, SavedList { name })
  id
}

export mutation rename(_host: Staff, edit db: State, id: Text, change: Edit<ListName>) -> ListName {
  name = change.over(access.saved_list(db, id).name)
  check_name_is_free(db, id, name)
  db.lists.put(id, SavedList { name })
  name
}

export mutation delete(_host: Staff, edit db: State, seen: Seen<ShownList>) {
  id = seen.value.id
  saved = access.saved_list(db, id)
  seen.check_unchanged(ShownList { id, name: saved.name })
  check_not_used(db, id)
  db.lists.put(id, SavedList { ..saved, is_deleted: true })
}

fn check_name_is_free(db: State, id: Str, name: Str) {
  others = access.lists(db).filter(((other_id, _)) => other_id != id)
  for taken in others.map(((_, other)) => Text(other.name)) + ["Cast"] {
    if unicode.name_key(taken) == unicode.name_key(name) {
      fail calls.invalid("There's already a list called “{taken}”.")
    }
  }
}

fn check_not_used(db: State, id: Text) {
  claim succeeds == every (_, saved) in db.rounds.entries() {
    saved.stage is :closed(_) or every prompt in saved.plan.prompts { prompt.source != :list(id) }
  }

  for saved in db.rounds.all().values() {
    if saved.stage is not :closed(_) and saved.plan.prompts.any(it => it.source == :list(id)) {
      fail calls.invalid("That list is used in “{saved.plan.title}”, which hasn't closed.")
    }
  }
}
