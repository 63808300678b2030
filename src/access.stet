// Who may see and do what. Queries and mutations get their rows from these functions, and don't
// test the user themselves. An export that's only for hosts takes `Staff` in place of `User`.
import server/backend { User }
import ./character { Character }
import ./roles { Role }
import ./state { State }

pub fn is_host(user: User) -> Bool { user.role >= Role.host.rank() }

// The characters on the list, by id. Everyone who is signed in may see them.
pub fn cast(db: State) -> List<(Text, Character)> {
  db.characters.all().to_list().filter(((_, saved)) => not saved.is_removed)
}
