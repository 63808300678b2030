// The lists that answers are matched to, and their entries, such as the cast and its characters.

pub type EntryName = Text
  where not it.is_blank() and it.char_count() <= 60, "Enter a name of up to 60 characters."

pub type Nicknames = List<EntryName> where it.size <= 20, "Keep to 20 nicknames."

pub type ListName = Text
  where not it.is_blank() and it.char_count() <= 40, "Enter a name of up to 40 characters."

// A list that a host has made. Every club has a cast, so that needs no row. A list that's deleted
// keeps its row and its entries, since past results may name them.
pub data SavedList { name: ListName, is_deleted: Bool = false }

// The list that an entry is on.
pub type Source = cast | list(id: Text)

pub data Entry {
  name: EntryName,
  nicknames: Nicknames = [],
  // An entry that's taken off its list keeps its row, since past results may name it.
  is_removed: Bool = false,
  list: Source = :cast,
}

pub fn Entry.all_names(self) -> List<EntryName> { [@name] + @nicknames }
