// Which character an answer names.
import ./character { Character }
import ./typos

// A character, with every spelling that names them.
pub data Target { id: Text, spellings: List<Text> }

// A name is kept with its "the" too, so that a typo in that word is forgiven like any other.
pub fn Target.new(id: Str, named: Character) -> Target {
  var spellings = List<Text>()
  for name in named.all_names() {
    for spelling in [typos.spelling_of(name), typos.letters_of(name)] {
      if not spellings.has(spelling) { spellings.push(spelling) }
    }
  }

  Target { id, spellings }
}

// The typos between an answer and the nearest of a character's names, or none if there are too
// many to forgive. The allowance depends only on the answer, so it favors no character.
pub fn Target.typos_from(self, spelling: Str) -> Int? {
  most = typos.forgiven_in(spelling)
  @spellings.filter_map(name => typos.between(spelling, name, most)).min()
}

// Whether the answer is within a small typo of this character, and no other is nearer.
pub spec fn is_closest(target: Target, spelling: Str, cast: [Target]) -> Bool {
  target.typos_from(spelling) is some(count)
    and every other in cast { (other.typos_from(spelling) else count) >= count }
}

// The ids of the characters that an answer is closest to. There are several if they tie.
pub fn closest(spelling: Str, cast: [Target]) -> List<Text> {
  claim every target in cast {
    if is_closest(target, spelling, cast) { result.has(target.id) }
  }

  claim every id in result {
    any target in cast { target.id == id and is_closest(target, spelling, cast) }
  }

  fewest = cast.filter_map(target => target.typos_from(spelling)).min() else return []
  cast.filter(target => target.typos_from(spelling) == fewest).map(target => target.id)
}
