// The number that an answer or a name ends with, as in "Part II", "Part Two" and "Part 2". A
// spelling has lost its spaces, so this is read from the text as it was typed.
import unicode
import ./typos

// `number` is in digits, with no leading zeros.
pub data Ending { number: Text, is_in_letters: Bool }

const numerals: [Str] = [
  "i", "ii", "iii", "iv", "v", "vi", "vii", "viii", "ix", "x", "xi", "xii", "xiii", "xiv", "xv",
  "xvi", "xvii", "xviii", "xix", "xx",
]

const words: [Str] = [
  "zero", "one", "two", "three", "four", "five", "six", "seven", "eight", "nine", "ten", "eleven",
  "twelve", "thirteen", "fourteen", "fifteen", "sixteen", "seventeen", "eighteen", "nineteen",
  "twenty",
]

// It has one if the last word is a number, and is otherwise empty.
pub fn of(text: Str) -> List<Ending> {
  if number_at_end(text) is some(ending) { [ending] } else { [] }
}

fn number_at_end(text: Str) -> Ending? {
  word = typos.letters_of(unicode.nfkd(typos.last_word(text)))  // A numeral may be one sign, as Ⅳ.
  if numerals.find(word) is some(at) { return Ending { number: "{at + 1}", is_in_letters: true } }
  if words.find(word) is some(at) { return Ending { number: "{at}", is_in_letters: true } }
  if typos.numbers_in(word) != [word[..]] { return none }

  // Only a letter parts two numbers, so "Part 1/2" doesn't end with a 2.
  letters = typos.letters_of(text)
  (_, number) = unicode.split_prefix_where(try typos.numbers_in(letters).last(), it => it == '0')
  Ending { number: if number.is_empty() { "0" } else { number }, is_in_letters: false }
}

// Two that are both in digits are compared as any other digits are, with `typos.numbers_in`.
pub fn Ending.clashes_with(self, other: Ending) -> Bool {
  (@is_in_letters or other.is_in_letters) and @number != other.number
}

// The endings of one prompt's answers. Those that are spelled alike share a group, so "SeasonII"
// ends with a number if someone else typed "Season II".
pub type Endings { by_spelling: Map<Text, List<Ending>> }

pub fn Endings.new(texts: [Text], spellings: [Text]) -> Endings {
  require texts.size == spellings.size
  claim every i, text in texts {
    every ending in of(text) { result.of(spellings[i]).has(ending) }
  }

  var by_spelling = Map<Text, List<Ending>>()
  for i, text in texts {
    ending = number_at_end(text) else continue
    edit known = by_spelling.get_or_insert(spellings[i], [])
    if not known.has(ending) { known.push(ending) }
  }

  Endings { by_spelling }
}

pub fn Endings.of(self, spelling: Str) -> List<Ending> { @by_spelling.get(spelling) else [] }

// Whether answers with these two spellings end with different numbers.
pub fn Endings.clash(self, a: Str, b: Str) -> Bool {
  @of(a).any(mine => @of(b).any(theirs => mine.clashes_with(theirs)))
}
