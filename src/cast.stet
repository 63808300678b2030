// The list of characters and their nicknames, which the hosts keep.
import server/backend { User }
import ./access
import ./character { CharacterName, Nicknames }
import ./state { State }

pub data Names { name: CharacterName, nicknames: Nicknames = [] }
pub data CastMember { key id: Text, names: Names }

export query list(_user: User, db: State) -> List<CastMember> {
  access.cast(db).map(((id, saved)) => CastMember {
    id,
    names: Names { name: saved.name, nicknames: saved.nicknames },
  })
}
