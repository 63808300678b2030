// Who may see and do what. Queries and mutations get their rows from these functions, and don't
// test the user themselves. An export that's only for hosts takes `Staff` in place of `User`.
import calls
import server/backend { User }
import ./character { Character }
import ./roles { Role }
import ./state { State }
import ./typos

pub fn is_host(user: User) -> Bool { user.role >= Role.host.rank() }

// The characters on the list and their ids, in order of name. Everyone who is signed in may see
// them.
pub fn cast(db: State) -> List<(Text, Character)> {
  listed = db.characters.all().to_list().filter(((_, saved)) => not saved.is_removed)
  listed.sorted_by(((_, saved)) => typos.spelling_of(saved.name))
}

pub fn cast_member(db: State, id: Str) -> Character {
  if db.characters.get(id) is some(saved) and not saved.is_removed { return saved }
  fail calls.not_found("That character is no longer on the list.")
}
