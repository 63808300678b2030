// Counts the typos between two spellings.

// No answer is forgiven more typos than this.
pub type Typos = Int where 0 <= it <= 2

// A short answer is forgiven less, since a typo or two would turn it into any other short word.
pub fn forgiven_in(spelling: Str) -> Typos {
  match spelling.char_count() {
    0..=2 => 0
    3..=7 => 1
    else => 2
  }
}

// The fewest typos that turn one spelling into the other, or none if it takes more than `most`. A
// typo is a letter that's added, dropped or changed, or two neighbors that are swapped.
pub fn between(a: Str, b: Str, most: Typos) -> Int? {
  claim (result == 0) == (a == b)

  proof utf8_back(a, b)
  if (a.char_count() - b.char_count()).abs() > most { return none }

  // Closing a round compares millions of pairs, and decoding them would take most of its time.
  if a.is_ascii() and b.is_ascii() { return fewest(a.bytes, b.bytes, most) }
  fewest(chars_of(a), chars_of(b), most)
}

fn fewest<T: Equal + Copy>(a: [T], b: [T], most: Typos) -> Int? {
  for count in 0..=most {
    if is_within(a, b, count) { return count }
  }

  none
}

// Has a bit set for each letter that's there an odd number of times. Some letters share a bit.
pub fn fingerprint(spelling: Str) -> u64 {
  var bits: u64 = 0
  for letter in spelling.chars { bits ^= u64(1) << (Int(letter) % 64) }
  bits
}

// A typo changes at most two bits of a fingerprint. So if this is false, `between` would be none,
// and it's far quicker to ask.
pub fn may_be_within(a: u64, b: u64, most: Typos) -> Bool { (a ^ b).count_ones() <= 2 * most }

fn chars_of(text: Str) -> List<Char> {
  claim result.map(letter => Int(letter)) == utf8_chars(text)

  var chars = List<Char>()
  for letter in text.chars { chars.push(letter) }
  chars
}

// Tries each kind of typo at the first place where the two differ.
// allow(deep-input): Each call uses up one of the two typos that can be forgiven.
fn is_within<T: Equal + Copy>(a: [T], b: [T], most: Int) -> Bool {
  claim if most == 0 { result == (a == b) }
  claim terminates
  decreases most

  var at = 0
  while at < a.size and at < b.size and a[at] == b[at] { at += 1 }
  if at == a.size or at == b.size { return (a.size - b.size).abs() <= most }
  if most <= 0 { return false }

  is_swap = a.get(at + 1) == b[at] and b.get(at + 1) == a[at]
  is_within(a[at + 1..], b[at + 1..], most - 1)
    or is_within(a[at + 1..], b[at..], most - 1)
    or is_within(a[at..], b[at + 1..], most - 1)
    or (is_swap and is_within(a[at + 2..], b[at + 2..], most - 1))
}
