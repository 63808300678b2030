// A character of the series, as the host has listed them.

pub type CharacterName = Text
  where not it.is_blank() and it.char_count() <= 60, "Enter a name of up to 60 characters."

pub type Nicknames = List<CharacterName> where it.size <= 20, "Keep to 20 nicknames."

pub data Character {
  name: CharacterName,
  nicknames: Nicknames = [],
  // A character who is taken off the list keeps their row, since past results may name them.
  is_removed: Bool = false,
}

pub fn Character.all_names(self) -> List<CharacterName> { [@name] + @nicknames }
