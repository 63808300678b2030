// How alike two pieces of typing are.
import text_search
import unicode

// No answer is forgiven more typos than this.
pub type Typos = Int where 0 <= it <= 2

// What's left of some text without its case, accents, spaces and punctuation. Text that has no
// letters or digits, such as an emoji, is kept whole so that it's still told from other such text.
pub fn letters_of(text: Str) -> Text {
  var letters = ""
  for letter in text_search.fold(text).chars {
    if unicode.is_word_char(letter) and not unicode.is_default_ignorable(letter) {
      letters.push_char(letter)
    }
  }

  if letters.is_empty() { unicode.name_key(text) } else { letters }
}

// Answers that have the same spelling are the same answer. It also ignores a leading "the".
pub fn spelling_of(text: Str) -> Text {
  (first_word, rest) = unicode.trim(text).cut(' ')
  if letters_of(first_word) == "the" and rest is some(name) { return letters_of(name) }
  letters_of(text)
}

// A short answer is forgiven less, since a typo or two would turn it into any other short word.
pub fn forgiven_in(spelling: Str) -> Typos {
  match spelling.char_count() {
    0..=2 => 0
    3..=7 => 1
    else => 2
  }
}

// The fewest typos that turn one spelling into the other, or none if it takes more than `most`. A
// typo is a letter that's added, dropped or changed, or two neighbors that are swapped.
pub fn between(a: Str, b: Str, most: Typos) -> Int? {
  if (a.char_count() - b.char_count()).abs() > most { return none }
  (a_chars, b_chars) = (chars_of(a), chars_of(b))
  for count in 0..=most {
    if is_within(a_chars, b_chars, count) { return count }
  }

  none
}

fn chars_of(text: Str) -> List<Char> {
  var chars = List<Char>()
  for letter in text.chars { chars.push(letter) }
  chars
}

// Tries each kind of typo at the first place where the two differ.
// allow(deep-input): Each call uses up one of the two typos that can be forgiven.
fn is_within(a: [Char], b: [Char], most: Int) -> Bool {
  claim terminates
  decreases most

  var at = 0
  while at < a.size and at < b.size and a[at] == b[at] { at += 1 }
  if at == a.size or at == b.size { return (a.size - b.size).abs() <= most }
  if most <= 0 { return false }

  is_swap = a.get(at + 1) == b[at] and b.get(at + 1) == a[at]
  is_within(a[at + 1..], b[at + 1..], most - 1)
    or is_within(a[at + 1..], b[at..], most - 1)
    or is_within(a[at..], b[at + 1..], most - 1)
    or (is_swap and is_within(a[at + 2..], b[at + 2..], most - 1))
}
