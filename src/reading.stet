// How an answer or a name is read: which letters it has, whether it keeps a leading "the", and
// which numbers it has. Matching and grouping compare these readings, and never what was typed.
import text_search
import unicode
import ./matching { Target, is_write_in, typos_to_names }

// Texts that have the same `spelling` are "spelled alike". That has lost its spaces, so `endings`
// keeps the number that was the last word, as in "Part II". There can be several once readings have
// been `pooled`.
pub data Reading { spelling: Text, endings: List<Ending> = [] }

// `number` is in digits, with no leading zeros.
pub data Ending { number: Text, is_in_letters: Bool }

// Reads all of a prompt's answers, in order.
pub fn of_answers(texts: [Text], list: [Target]) -> List<Reading> {
  claim result.size == texts.size
  claim every i, text in texts {
    result[i].spelling == spellings_of(texts, list)[i]
      and every ending in endings_of(text) { result[i].endings.has(ending) }
  }

  claim every mine in result {
    every theirs in result { mine.spelling != theirs.spelling or mine == theirs }
  }

  spellings = spellings_of(texts, list)
  by_spelling = pooled(List.filled_by(texts.size, i => Reading {
    spelling: spellings[i],
    endings: endings_of(texts[i]),
  }))

  spellings.map(spelling => by_spelling.get(spelling) else panic("each spelling has a reading"))
}

// One reading for each spelling, which ends with every number that any of those did. So "SeasonII"
// ends with a number if someone else typed "Season II".
pub fn pooled(readings: [Reading]) -> Map<Text, Reading> {
  claim every spelling, one in result {
    one.spelling == spelling and readings.any(it => it.spelling == spelling)
  }

  claim every one in readings { is_pooled_in(result, one) }

  var by_spelling = Map<Text, Reading>()
  for at, one in readings {
    invariant every done in readings[..at] { is_pooled_in(by_spelling, done) }

    edit pool = by_spelling.get_or_insert(one.spelling, Reading { spelling: one.spelling })
    unseen = one.endings.filter(ending => not pool.endings.has(ending))
    pool.endings.append(unseen)
  }

  by_spelling
}

spec fn is_pooled_in(by_spelling: Map<Text, Reading>, one: Reading) -> Bool {
  by_spelling.get(one.spelling) is some(pool)
    and every ending in one.endings { pool.endings.has(ending) }
}

// ## Letters

// What's left of some text without its case, accents, spaces and punctuation. If it has no letters
// or digits beyond a "the", its emoji are kept, and failing those its punctuation. So such
// answers are still told from each other.
pub fn letters_of(text: Str) -> Text {
  letters = folded_chars(text, is_spelled)
  if letters != "" and letters != "the" { return letters }
  with_emoji = folded_chars(text, it => is_spelled(it) or unicode.category(it) is :other_symbol)
  if not with_emoji.is_empty() { return with_emoji }
  folded_chars(text, it => not it.is_space() and not unicode.is_default_ignorable(it))
}

fn is_spelled(letter: Char) -> Bool {
  unicode.is_word_char(letter) and not unicode.is_default_ignorable(letter)
}

fn folded_chars(text: Str, is_kept: fn(Char) -> Bool) -> Text {
  var kept = ""
  for letter in text_search.fold(with_plain_digits(text)).chars {
    if is_kept(letter) { kept.push_char(letter) }
  }

  kept
}

// Reads "9¾" as "9 3/4", and "Alien³" as "Alien 3".
fn with_plain_digits(text: Str) -> Text {
  if text.is_ascii() { return text }
  var plain = ""
  for letter in text.chars {
    if unicode.category(letter) is :other_number {
      plain.add(" {unicode.nfkd("{letter}")} ")
    } else {
      plain.push_char(letter)
    }
  }

  plain
}

// ## A leading "the"

// It's none unless the letters begin with "the", and go on.
pub fn after_the(letters: Str) -> Text? {
  rest = try letters.strip_prefix("the")
  if rest.is_empty() { none } else { Text(rest) }
}

// The letters of some text, without its first word if that's "the".
pub fn spelling_of(text: Str) -> Text {
  claim result == letters_of(text) or after_the(letters_of(text)) == result

  letters = letters_of(text)
  rest = after_the(letters) else return letters
  words = unicode.trim_where(text, it => not is_spelled(it))
  (first_word, _) = unicode.split_prefix_where(words, is_spelled)
  if letters_of(first_word) == "the" { rest } else { letters }
}

// The spelling of each of a prompt's answers. Those that have the same one are the same answer.
pub fn spellings_of(texts: [Text], list: [Target]) -> List<Text> {
  claim result.size == texts.size

  // Only an answer's letters make a difference, except that a space may tell "the Ron" from a name
  // like Theron.
  claim every i, mine in texts {
    every j, theirs in texts {
      letters = letters_of(mine)
      if letters == letters_of(theirs)
          and (spelling_of(mine) == spelling_of(theirs) or typos_to_names(letters, list) is none) {
        result[i] == result[j]
      }
    }
  }

  // Only a leading "the" is dropped.
  claim every i, text in texts {
    result[i] == letters_of(text) or after_the(letters_of(text)) == result[i]
  }

  // Deciding about a "the" never takes an answer further from the list than it was as typed.
  claim every i, text in texts {
    if typos_to_names(spelling_of(text), list) is some(as_typed) {
      typos_to_names(result[i], list) is some(count) and count <= as_typed
    }
  }

  // A name that's typed correctly is never read as anything else.
  claim every i, text in texts {
    if typos_to_names(spelling_of(text), list) == 0 { result[i] == spelling_of(text) }
  }

  // The word "the" makes no difference, unless it completes a name with no typo at all.
  claim every i, text in texts {
    if spelling_of(text) != letters_of(text) {
      result[i] == spelling_of(text) or typos_to_names(letters_of(text), list) == 0
    }
  }

  given = texts.map(text => spelling_of(text))
  texts.map(text => spelling_among(text, list, given))
}

// One answer's spelling. `given` has the `spelling_of` of every answer beside it.
pub fn spelling_among(text: Str, list: [Target], given: [Text]) -> Text {
  without_the(letters_of(text), spelling_of(text), list, given)
}

// It takes the list and the other answers to tell that "ThePip" begins with the word "the", and
// that "Theo" and "theater" don't. `as_typed` has already lost a "the" that was set apart.
// This goes by letters alone, since the spaces around a last number mustn't change a spelling.
fn without_the(letters: Str, as_typed: Str, list: [Target], given: [Text]) -> Text {
  rest = after_the(letters) else return letters
  typos_with = typos_to_names(letters, list)
  if as_typed == rest {
    has_stray_space = typos_with == 0 and typos_to_names(rest, list) != 0  // as in "The resa"
    return if has_stray_space { letters } else { rest }
  }

  if typos_with is some(count) and count <= (typos_to_names(rest, list) else count) {
    return letters
  }

  is_unlisted = is_write_in(Reading { spelling: rest }, list)
    and is_write_in(Reading { spelling: letters }, list)
  if is_unlisted and not given.has(rest) { letters } else { rest }
}

// ## Numbers

// Each run of digits, in order.
pub fn numbers_in(spelling: Str) -> List<Str> {
  unicode.split_where(spelling, it => not unicode.is_digit(it)).filter(it => not it.is_empty())
}

const numerals: [Str] = [
  "i", "ii", "iii", "iv", "v", "vi", "vii", "viii", "ix", "x", "xi", "xii", "xiii", "xiv", "xv",
  "xvi", "xvii", "xviii", "xix", "xx",
]

const number_words: [Str] = [
  "zero", "one", "two", "three", "four", "five", "six", "seven", "eight", "nine", "ten", "eleven",
  "twelve", "thirteen", "fourteen", "fifteen", "sixteen", "seventeen", "eighteen", "nineteen",
  "twenty",
]

// It has one if the last word is a number, and is otherwise empty.
pub fn endings_of(text: Str) -> List<Ending> {
  word = letters_of(unicode.nfkd(last_word(text)))  // A numeral may be one sign, as Ⅳ.
  if numerals.find(word) is some(at) { return [Ending { number: "{at + 1}", is_in_letters: true }] }
  if number_words.find(word) is some(at) { return [Ending { number: "{at}", is_in_letters: true }] }
  if numbers_in(word) != [word[..]] { return [] }

  // Only a letter parts two numbers, so "Part 1/2" doesn't end with a 2.
  letters = letters_of(text)
  digits = numbers_in(letters).last() else return []
  (_, number) = unicode.split_prefix_where(digits, it => it == '0')
  [Ending { number: if number.is_empty() { "0" } else { number }, is_in_letters: false }]
}

// Any space or punctuation parts two words.
fn last_word(text: Str) -> Text {
  plain = with_plain_digits(text)
  words = unicode.trim_where(plain, it => not is_spelled(it))
  unicode.split_suffix_where(words, is_spelled).1
}

// ## When a different number is no typo
// Lists and write-ins differ only where just one of the two has digits. "Pip1" can be a typo for a
// listed "Pip", and "Episode" for a listed "Episode 2". As write-ins, neither can.

pub fn numbers_agree_on_list(answer: Reading, name: Reading) -> Bool {
  (typed, named) = (numbers_in(answer.spelling), numbers_in(name.spelling))
  (typed == named or typed.is_empty() or named.is_empty()) and not end_differently(answer, name)
}

pub fn numbers_agree_as_write_ins(a: Reading, b: Reading) -> Bool {
  numbers_in(a.spelling) == numbers_in(b.spelling) and not end_differently(a, b)
}

// Two endings that are both in digits don't count, since the rules above compare those.
pub fn end_differently(a: Reading, b: Reading) -> Bool {
  a.endings.any(mine => b.endings.any(theirs => {
    (mine.is_in_letters or theirs.is_in_letters) and mine.number != theirs.number
  }))
}
