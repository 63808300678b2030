// How alike two pieces of typing are.
import text_search
import unicode

// No answer is forgiven more typos than this.
pub type Typos = Int where 0 <= it <= 2

// What's left of some text without its case, accents, spaces and punctuation. If it has no letters
// or digits beyond a "the", its emoji are kept, and failing those its punctuation. So such
// answers are still told from each other.
pub fn letters_of(text: Str) -> Text {
  letters = folded_chars(text, is_spelled)
  if letters != "" and letters != "the" { return letters }
  with_emoji = folded_chars(text, it => is_spelled(it) or unicode.category(it) is :other_symbol)
  if not with_emoji.is_empty() { return with_emoji }
  folded_chars(text, it => not it.is_space() and not unicode.is_default_ignorable(it))
}

fn is_spelled(letter: Char) -> Bool {
  unicode.is_word_char(letter) and not unicode.is_default_ignorable(letter)
}

fn folded_chars(text: Str, is_kept: fn(Char) -> Bool) -> Text {
  var kept = ""
  for letter in text_search.fold(with_plain_digits(text)).chars {
    if is_kept(letter) { kept.push_char(letter) }
  }

  kept
}

// Reads "9¾" as "9 3/4", and "Alien³" as "Alien 3".
fn with_plain_digits(text: Str) -> Text {
  if text.is_ascii() { return text }
  var plain = ""
  for letter in text.chars {
    if unicode.category(letter) is :other_number {
      plain.add(" {unicode.nfkd("{letter}")} ")
    } else {
      plain.push_char(letter)
    }
  }

  plain
}

// The letters of some text, without its first word if that's "the".
pub fn spelling_of(text: Str) -> Text {
  claim result == letters_of(text) or after_the(letters_of(text)) == result

  letters = letters_of(text)
  rest = after_the(letters) else return letters
  words = unicode.trim_where(text, it => not is_spelled(it))
  (first_word, _) = unicode.split_prefix_where(words, is_spelled)
  if letters_of(first_word) == "the" { rest } else { letters }
}

// Any space or punctuation parts two words.
pub fn last_word(text: Str) -> Text {
  plain = with_plain_digits(text)
  words = unicode.trim_where(plain, it => not is_spelled(it))
  unicode.split_suffix_where(words, is_spelled).1
}

// It's none unless the letters begin with "the", and go on.
pub fn after_the(letters: Str) -> Text? {
  rest = try letters.strip_prefix("the")
  if rest.is_empty() { none } else { Text(rest) }
}

// Each run of digits, in order.
pub fn numbers_in(spelling: Str) -> List<Str> {
  unicode.split_where(spelling, it => not unicode.is_digit(it)).filter(it => not it.is_empty())
}

// A short answer is forgiven less, since a typo or two would turn it into any other short word.
pub fn forgiven_in(spelling: Str) -> Typos {
  match spelling.char_count() {
    0..=2 => 0
    3..=7 => 1
    else => 2
  }
}

// The fewest typos that turn one spelling into the other, or none if it takes more than `most`. A
// typo is a letter that's added, dropped or changed, or two neighbors that are swapped.
pub fn between(a: Str, b: Str, most: Typos) -> Int? {
  claim (result == 0) == (a == b)

  proof utf8_back(a, b)
  if (a.char_count() - b.char_count()).abs() > most { return none }

  // Closing a round compares millions of pairs, and decoding them would take most of its time.
  if a.is_ascii() and b.is_ascii() { return fewest(a.bytes, b.bytes, most) }
  fewest(chars_of(a), chars_of(b), most)
}

fn fewest<T: Equal + Copy>(a: [T], b: [T], most: Typos) -> Int? {
  for count in 0..=most {
    if is_within(a, b, count) { return count }
  }

  none
}

// Has a bit set for each letter that's there an odd number of times. Some letters share a bit.
pub fn fingerprint(spelling: Str) -> u64 {
  var bits: u64 = 0
  for letter in spelling.chars { bits ^= u64(1) << (Int(letter) % 64) }
  bits
}

// A typo changes at most two bits of a fingerprint. So if this is false, `between` would be none,
// and it's far quicker to ask.
pub fn may_be_within(a: u64, b: u64, most: Typos) -> Bool { (a ^ b).count_ones() <= 2 * most }

fn chars_of(text: Str) -> List<Char> {
  claim result.map(letter => Int(letter)) == utf8_chars(text)

  var chars = List<Char>()
  for letter in text.chars { chars.push(letter) }
  chars
}

// Tries each kind of typo at the first place where the two differ.
// allow(deep-input): Each call uses up one of the two typos that can be forgiven.
fn is_within<T: Equal + Copy>(a: [T], b: [T], most: Int) -> Bool {
  claim if most == 0 { result == (a == b) }
  claim terminates
  decreases most

  var at = 0
  while at < a.size and at < b.size and a[at] == b[at] { at += 1 }
  if at == a.size or at == b.size { return (a.size - b.size).abs() <= most }
  if most <= 0 { return false }

  is_swap = a.get(at + 1) == b[at] and b.get(at + 1) == a[at]
  is_within(a[at + 1..], b[at + 1..], most - 1)
    or is_within(a[at + 1..], b[at..], most - 1)
    or is_within(a[at..], b[at + 1..], most - 1)
    or (is_swap and is_within(a[at + 2..], b[at + 2..], most - 1))
}
