// Groups the answers that match nothing on their prompt's list.
import ./reading { Reading }
import ./typos

// Write-ins have no list to be checked against, and "cake" is as likely to be meant as "lake".
const shortest_misspelled = 5

// Each group is known by the write-in that began it, and this gives that for each one. `counts`
// says how many players gave each.
pub fn grouped(counts: Map<Reading, Int>) -> Map<Reading, Reading> {
  claim every answer: Reading { result.has(answer) == counts.has(answer) }
  claim is_well_grouped(result)

  var first_of = Map<Reading, Reading>(), firsts = List<Reading>()
  for answer in in_joining_order(counts) {
    invariant every first in firsts { first_of.get(first) == first }
    invariant every done, first in first_of {
      firsts.has(first) and (done == first or are_near(done, first))
    }

    invariant every mine in firsts {
      every theirs in firsts { mine == theirs or not are_near(mine, theirs) }
    }

    prove every first in firsts { are_near(first, answer) == are_near(answer, first) } by {
      nearness_is_mutual(first, answer)
    }

    near = firsts.filter_map(first => some((try typos_apart(answer, first), copy first)))
    if near.min_by(((count, _)) => count) is some((_, nearest)) {
      first_of[answer] = nearest
    } else {
      first_of[answer] = answer
      firsts.push(answer)
    }
  }

  first_of
}

// There are no chains, and no two groups were begun by write-ins that are near each other.
pub spec fn is_well_grouped(first_of: Map<Reading, Reading>) -> Bool {
  every answer, first in first_of {
    first_of.get(first) == first
      and (answer == first or are_near(answer, first))
      and every _, other in first_of { other == first or not are_near(first, other) }
  }
}

// The most given comes first, and of equals the one that's near the most other players' write-ins,
// since that's likeliest to be what they all meant.
fn in_joining_order(counts: Map<Reading, Int>) -> List<Reading> {
  claim every answer: Reading { result.has(answer) == counts.has(answer) }

  near_counts = players_near(counts)
  counts.keys().sorted_by(it => {
    (-(counts.get(it) else never), -(near_counts.get(it.spelling) else 0), copy it.spelling)
  })
}

// For each spelling, how many players gave another that's near it.
fn players_near(counts: Map<Reading, Int>) -> Map<Text, Int> {
  given = counts.map((answer, count) => (copy answer, count, typos.fingerprint(answer.spelling)))
  var found = Map<Text, Int>()
  for at, (mine, my_count, my_print) in given {
    for (theirs, their_count, their_print) in given[..at] {
      if typos.may_be_within(my_print, their_print, 2) and typos_apart(mine, theirs) is not none {
        found.get_or_insert(mine.spelling, 0) += their_count
        found.get_or_insert(theirs.spelling, 0) += my_count
      }
    }
  }

  found
}

pub spec fn are_near(a: Reading, b: Reading) -> Bool { typos_apart(a, b) is not none }

// Which of the two is commoner, or first in the alphabet, makes no difference.
pub proof fn nearness_is_mutual(a: Reading, b: Reading) { claim are_near(a, b) == are_near(b, a) }

// It's none unless the two are near. The longer decides, so it's the same whichever was meant.
fn typos_apart(mine: Reading, theirs: Reading) -> Int? {
  spec most = max(typos.forgiven_in(mine.spelling), typos.forgiven_in(theirs.spelling))
  claim if max(mine.spelling.char_count(), theirs.spelling.char_count()) >= 5
      and reading.numbers_in(mine.spelling) == reading.numbers_in(theirs.spelling)
      and not reading.end_differently(mine, theirs) {
    result == typos.between(mine.spelling, theirs.spelling, most)
      or result == typos.between(theirs.spelling, mine.spelling, most)
  } else {
    result is none
  }

  (a, b) = (mine.spelling[..], theirs.spelling[..])
  (longer, shorter) = if (a.char_count(), a) > (b.char_count(), b) { (a, b) } else { (b, a) }
  if longer.char_count() < shortest_misspelled { return none }
  count = try typos.between(longer, shorter, typos.forgiven_in(longer))
  if reading.numbers_agree_as_write_ins(mine, theirs) { count } else { none }
}
