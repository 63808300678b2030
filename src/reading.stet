// How an answer or a name is read: which letters it has, whether it keeps a leading "the", and
// which numbers it has.
import text_search
import unicode
import ./matching { Target, closest, typos_to_names }

// ## Letters

// What's left of some text without its case, accents, spaces and punctuation. If it has no letters
// or digits beyond a "the", its emoji are kept, and failing those its punctuation. So such
// answers are still told from each other.
pub fn letters_of(text: Str) -> Text {
  letters = folded_chars(text, is_spelled)
  if letters != "" and letters != "the" { return letters }
  with_emoji = folded_chars(text, it => is_spelled(it) or unicode.category(it) is :other_symbol)
  if not with_emoji.is_empty() { return with_emoji }
  folded_chars(text, it => not it.is_space() and not unicode.is_default_ignorable(it))
}

fn is_spelled(letter: Char) -> Bool {
  unicode.is_word_char(letter) and not unicode.is_default_ignorable(letter)
}

fn folded_chars(text: Str, is_kept: fn(Char) -> Bool) -> Text {
  var kept = ""
  for letter in text_search.fold(with_plain_digits(text)).chars {
    if is_kept(letter) { kept.push_char(letter) }
  }

  kept
}

// Reads "9¾" as "9 3/4", and "Alien³" as "Alien 3".
fn with_plain_digits(text: Str) -> Text {
  if text.is_ascii() { return text }
  var plain = ""
  for letter in text.chars {
    if unicode.category(letter) is :other_number {
      plain.add(" {unicode.nfkd("{letter}")} ")
    } else {
      plain.push_char(letter)
    }
  }

  plain
}

// ## A leading "the"

// It's none unless the letters begin with "the", and go on.
pub fn after_the(letters: Str) -> Text? {
  rest = try letters.strip_prefix("the")
  if rest.is_empty() { none } else { Text(rest) }
}

// The letters of some text, without its first word if that's "the".
pub fn spelling_of(text: Str) -> Text {
  claim result == letters_of(text) or after_the(letters_of(text)) == result

  letters = letters_of(text)
  rest = after_the(letters) else return letters
  words = unicode.trim_where(text, it => not is_spelled(it))
  (first_word, _) = unicode.split_prefix_where(words, is_spelled)
  if letters_of(first_word) == "the" { rest } else { letters }
}

// The spelling of each of a prompt's answers. Those that have the same one are the same answer.
pub fn spellings_of(texts: [Text], list: [Target]) -> List<Text> {
  claim result.size == texts.size

  // Only an answer's letters make a difference, except that a space may tell "the Ron" from a name
  // like Theron.
  claim every i, mine in texts {
    every j, theirs in texts {
      letters = letters_of(mine)
      if letters == letters_of(theirs)
          and (spelling_of(mine) == spelling_of(theirs) or typos_to_names(letters, list) is none) {
        result[i] == result[j]
      }
    }
  }

  // Only a leading "the" is dropped.
  claim every i, text in texts {
    result[i] == letters_of(text) or after_the(letters_of(text)) == result[i]
  }

  // Deciding about a "the" never takes an answer further from the list than it was as typed.
  claim every i, text in texts {
    if typos_to_names(spelling_of(text), list) is some(as_typed) {
      typos_to_names(result[i], list) is some(count) and count <= as_typed
    }
  }

  // A name that's typed correctly is never read as anything else.
  claim every i, text in texts {
    if typos_to_names(spelling_of(text), list) == 0 { result[i] == spelling_of(text) }
  }

  // The word "the" makes no difference, unless it completes a name with no typo at all.
  claim every i, text in texts {
    if spelling_of(text) != letters_of(text) {
      result[i] == spelling_of(text) or typos_to_names(letters_of(text), list) == 0
    }
  }

  given = texts.map(text => spelling_of(text))
  texts.map(text => spelling_among(text, list, given))
}

// One answer's spelling. `given` has the `spelling_of` of every answer beside it.
pub fn spelling_among(text: Str, list: [Target], given: [Text]) -> Text {
  without_the(letters_of(text), spelling_of(text), list, given)
}

// It takes the list and the other answers to tell that "ThePip" begins with the word "the", and
// that "Theo" and "theater" don't. `as_typed` has already lost a "the" that was set apart.
fn without_the(letters: Str, as_typed: Str, list: [Target], given: [Text]) -> Text {
  rest = after_the(letters) else return letters
  (typos_with, typos_without) = (typos_to_names(letters, list), typos_to_names(rest, list))
  if as_typed == rest {
    has_stray_space = typos_with == 0 and typos_without != 0  // as in "The resa"
    return if has_stray_space { letters } else { rest }
  }

  if typos_with is some(count) and count <= (typos_without else count) { return letters }
  is_write_in = closest(rest, [], list).is_empty() and closest(letters, [], list).is_empty()
  if is_write_in and not given.has(rest) { letters } else { rest }
}

// ## Numbers

// Each run of digits, in order.
pub fn numbers_in(spelling: Str) -> List<Str> {
  unicode.split_where(spelling, it => not unicode.is_digit(it)).filter(it => not it.is_empty())
}

// `number` is in digits, with no leading zeros.
pub data Ending { number: Text, is_in_letters: Bool }

const numerals: [Str] = [
  "i", "ii", "iii", "iv", "v", "vi", "vii", "viii", "ix", "x", "xi", "xii", "xiii", "xiv", "xv",
  "xvi", "xvii", "xviii", "xix", "xx",
]

const number_words: [Str] = [
  "zero", "one", "two", "three", "four", "five", "six", "seven", "eight", "nine", "ten", "eleven",
  "twelve", "thirteen", "fourteen", "fifteen", "sixteen", "seventeen", "eighteen", "nineteen",
  "twenty",
]

// It has one if the last word is a number, and is otherwise empty.
pub fn endings_of(text: Str) -> List<Ending> {
  if number_at_end(text) is some(ending) { [ending] } else { [] }
}

fn number_at_end(text: Str) -> Ending? {
  word = letters_of(unicode.nfkd(last_word(text)))  // A numeral may be one sign, as Ⅳ.
  if numerals.find(word) is some(at) { return Ending { number: "{at + 1}", is_in_letters: true } }
  if number_words.find(word) is some(at) { return Ending { number: "{at}", is_in_letters: true } }
  if numbers_in(word) != [word[..]] { return none }

  // Only a letter parts two numbers, so "Part 1/2" doesn't end with a 2.
  letters = letters_of(text)
  (_, number) = unicode.split_prefix_where(try numbers_in(letters).last(), it => it == '0')
  Ending { number: if number.is_empty() { "0" } else { number }, is_in_letters: false }
}

// Any space or punctuation parts two words.
fn last_word(text: Str) -> Text {
  plain = with_plain_digits(text)
  words = unicode.trim_where(plain, it => not is_spelled(it))
  unicode.split_suffix_where(words, is_spelled).1
}

// Two that are both in digits are compared as any other digits are, with `numbers_in`.
pub fn Ending.clashes_with(self, other: Ending) -> Bool {
  (@is_in_letters or other.is_in_letters) and @number != other.number
}

// The endings of one prompt's answers. Those that are spelled alike share a group, so "SeasonII"
// ends with a number if someone else typed "Season II".
pub type Endings { by_spelling: Map<Text, List<Ending>> }

pub fn Endings.new(texts: [Text], spellings: [Text]) -> Endings {
  require texts.size == spellings.size
  claim every i, text in texts {
    every ending in endings_of(text) { result.of(spellings[i]).has(ending) }
  }

  var by_spelling = Map<Text, List<Ending>>()
  for i, text in texts {
    ending = number_at_end(text) else continue
    edit known = by_spelling.get_or_insert(spellings[i], [])
    if not known.has(ending) { known.push(ending) }
  }

  Endings { by_spelling }
}

pub fn Endings.of(self, spelling: Str) -> List<Ending> { @by_spelling.get(spelling) else [] }

// Whether answers with these two spellings end with different numbers.
pub fn Endings.clash(self, a: Str, b: Str) -> Bool {
  @of(a).any(mine => @of(b).any(theirs => mine.clashes_with(theirs)))
}
