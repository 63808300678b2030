expect spelling_of(each("Dr. Zoë Oke", " dr zoe-oke! ", "The DR ZOE OKE")) == "drzoeoke"
expect spelling_of("Theo") == "theo" and spelling_of("the") == "the"
expect spelling_of("Unit 7") != spelling_of("Unit 9")
expect spelling_of("❤️") != spelling_of("☀️")
expect spelling_of("Мара") == spelling_of("МАРА")

test "any space or punctuation sets a leading “the” apart" {
  gap = each(" ", "-", "\u{a0}", "\t", "_", ". ", "\u{3000}", "\u{200b}")
  expect spelling_of("the{gap}pip") == "pip" and spelling_of("{gap}“Thé{gap}Pip”") == "pip"
}

test "an emoji is an answer like any other, and so is a face made of punctuation" {
  expect spelling_of(each("the 🐱", "The🐱", "🐱!", " 🐱 ")) == "🐱"
  expect spelling_of("Pip 🐱") == "pip" and spelling_of("the !") == "the"
  expect spelling_of(":-)") != spelling_of(":-(")
  expect spelling_of("? ? ?") == spelling_of("???")
}

test "spacing out any answer leaves its letters as they were" (text: Text) {
  gap = each(" ", "\u{a0}", "\u{200b}")
  var spaced = ""
  for piece in unicode.graphemes(text) { spaced.add("{piece}{gap}") }
  expect letters_of(spaced) == letters_of(text)
}

test "every sign that stands for digits is read as those digits" {
  var signs = 0
  for code in 0..0x20000 {
    sign = Char.of(code) else continue
    if unicode.category(sign) is not :other_number { continue }
    plain = unicode.nfkd("{sign}")
    if not plain.chars.any(it => it.is_digit()) { continue }
    signs += 1
    expect spelling_of("Room 9{sign}") == spelling_of("Room 9 {plain}")
    expect spelling_of("The{sign}") == spelling_of("The {plain}")
    expect spelling_of("Room{sign}") != spelling_of("Room")
  }

  expect signs > 100
}

expect [2, 3, 7, 8].map(size => Int(forgiven_in("я".repeat(size)))) == [0, 1, 1, 2]

expect between("mara", "mara", 0) == 0
expect between("mara", each("mra", "marra", "mora", "mraa"), 2) == 1
expect between("barnacle", "branacel", 2) == 2
expect between("barnacle", "branacel", 1) is none

// The textbook table of edit distances, with swaps.
pub fn distance_by_table(a: Str, b: Str) -> Int {
  var rows = List.filled_by(a.size + 1, i => List.filled_by(b.size + 1, j => Int(i + j)))
  for i in 1..=a.size {
    for j in 1..=b.size {
      changed = rows[i - 1][j - 1] + if a[i - 1] == b[j - 1] { 0 } else { 1 }
      rows[i][j] = min(changed, min(rows[i - 1][j], rows[i][j - 1]) + 1)
      if i > 1 and j > 1 and a[i - 1] == b[j - 2] and a[i - 2] == b[j - 1] {
        rows[i][j] = min(rows[i][j], rows[i - 2][j - 2] + 1)
      }
    }
  }

  rows[a.size][b.size]
}

// Every word of up to five letters from a, b and c.
fn short_words() -> List<Text> {
  var words: List<Text> = [""], next = 0
  while words[next].size < 5 {
    for letter in ["a", "b", "c"] { words.push("{words[next]}{letter}") }
    next += 1
  }

  words
}

test "typos are counted as the textbook counts them" {
  set_time_limit(120s)
  words = short_words()
  for a in words {
    for b in words {
      distance = distance_by_table(a, b)
      expected = if distance <= 2 { some(distance) } else { none }
      expect between(a, b, 2) == expected
      expect between(a.replace("c", "ж"), b.replace("c", "ж"), 2) == expected
    }
  }
}

test "fingerprints never rule out a spelling that's within a small typo" {
  set_time_limit(120s)
  words = short_words().map(word => word.replace("c", "ж"))
  for a in words {
    for b in words {
      count = between(a, b, 2) else continue
      expect may_be_within(fingerprint(a), fingerprint(b), Typos.of(count) else never)
    }
  }

  expect may_be_within(fingerprint("barnacle"), fingerprint("bornacly"), 2)
  expect not may_be_within(fingerprint("barnacle"), fingerprint("tolliver"), 2)
}
