expect [2, 3, 7, 8].map(size => Int(forgiven_in("я".repeat(size)))) == [0, 1, 1, 2]

expect between("mara", "mara", 0) == 0
expect between("mara", each("mra", "marra", "mora", "mraa"), 2) == 1
expect between("barnacle", "branacel", 2) == 2
expect between("barnacle", "branacel", 1) is none

// The textbook table of edit distances, with swaps.
pub fn distance_by_table(a: Str, b: Str) -> Int {
  var rows = List.filled_by(a.size + 1, i => List.filled_by(b.size + 1, j => Int(i + j)))
  for i in 1..=a.size {
    for j in 1..=b.size {
      changed = rows[i - 1][j - 1] + if a[i - 1] == b[j - 1] { 0 } else { 1 }
      rows[i][j] = min(changed, min(rows[i - 1][j], rows[i][j - 1]) + 1)
      if i > 1 and j > 1 and a[i - 1] == b[j - 2] and a[i - 2] == b[j - 1] {
        rows[i][j] = min(rows[i][j], rows[i - 2][j - 2] + 1)
      }
    }
  }

  rows[a.size][b.size]
}

// Every word of up to five letters from a, b and c.
fn short_words() -> List<Text> {
  var words: List<Text> = [""], next = 0
  while words[next].size < 5 {
    for letter in ["a", "b", "c"] { words.push("{words[next]}{letter}") }
    next += 1
  }

  words
}

test "typos are counted as the textbook counts them" {
  set_time_limit(120s)
  words = short_words()
  for a in words {
    for b in words {
      distance = distance_by_table(a, b)
      expected = if distance <= 2 { some(distance) } else { none }
      expect between(a, b, 2) == expected
      expect between(a.replace("c", "ж"), b.replace("c", "ж"), 2) == expected
    }
  }
}

test "fingerprints never rule out a spelling that's within a small typo" {
  set_time_limit(120s)
  words = short_words().map(word => word.replace("c", "ж"))
  for a in words {
    for b in words {
      count = between(a, b, 2) else continue
      expect may_be_within(fingerprint(a), fingerprint(b), Typos.of(count) else never)
    }
  }

  expect may_be_within(fingerprint("barnacle"), fingerprint("bornacly"), 2)
  expect not may_be_within(fingerprint("barnacle"), fingerprint("tolliver"), 2)
}
