// The lists that answers are matched to, and their entries, such as the cast and its characters.
import ./reading { letters_of, spelling_of }

pub type EntryName = Text
  where not it.is_blank() and it.char_count() <= 60, "Enter a name of up to 60 characters."

pub type Nicknames = List<EntryName> where it.size <= 20, "Keep to 20 nicknames."

pub type ListName = Text
  where not it.is_blank() and it.char_count() <= 40, "Enter a name of up to 40 characters."

// A list that a host has made. Every club has a cast, so that needs no row. A list that's deleted
// keeps its row and its entries, since past results may name them.
pub data SavedList { name: ListName, is_deleted: Bool = false }

// The list that an entry is on, or that a prompt is answered from. A prompt on anything has only
// its own list, as prompt_lists.stet explains.
pub type Source = cast | list(id: Text) | anything

pub data Entry {
  name: EntryName,
  nicknames: Nicknames = [],
  // An entry that's taken off its list keeps its row, since past results may name it.
  is_removed: Bool = false,
  list: Source = :cast,
}

pub fn Entry.all_names(self) -> List<EntryName> { [@name] + @nicknames }

// The names on one list, which another entry there can't have.
pub type TakenNames { by_spelling: Map<Text, Text> = Map(), by_letters: Map<Text, Text> = Map() }

pub fn TakenNames.new(names: [EntryName]) -> TakenNames {
  var taken = TakenNames {}
  for name in names { taken.add(name) }
  taken
}

pub fn TakenNames.add(edit self, name: Str) {
  @by_spelling[spelling_of(name)] = name
  @by_letters[letters_of(name)] = name
}

// Says why an entry can't have this name, or is none if it can.
pub fn TakenNames.clash_with(self, name: Str) -> Text? {
  other = try (@by_spelling.get(spelling_of(name)) else @by_letters.get(letters_of(name)))
  "{other} is already on the list."
}
