// Something on a list, such as a character in the cast.

pub type EntryName = Text
  where not it.is_blank() and it.char_count() <= 60, "Enter a name of up to 60 characters."

pub type Nicknames = List<EntryName> where it.size <= 20, "Keep to 20 nicknames."

pub data Entry {
  name: EntryName,
  nicknames: Nicknames = [],
  // An entry that's taken off its list keeps its row, since past results may name it.
  is_removed: Bool = false,
}

pub fn Entry.all_names(self) -> List<EntryName> { [@name] + @nicknames }
