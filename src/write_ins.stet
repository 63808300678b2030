// Groups the answers that match nothing on their prompt's list.
import ./reading { Endings }
import ./typos

// Write-ins have no list to be checked against, and "cake" is as likely to be meant as "lake".
const shortest_misspelled = 5

// Each group is known by the spelling that began it, and this gives that for each spelling.
// `counts` says how many players gave each.
pub fn grouped(counts: Map<Text, Int>, ends: Endings) -> Map<Text, Text> {
  claim every spelling: Text { result.has(spelling) == counts.has(spelling) }
  claim is_well_grouped(result, ends)

  var first_of = Map<Text, Text>(), firsts = List<Text>()
  for spelling in in_joining_order(counts, ends) {
    invariant every first in firsts { first_of.get(first) == first }
    invariant every done, first in first_of {
      firsts.has(first) and (done == first or are_near(done, first, ends))
    }

    invariant every mine in firsts {
      every theirs in firsts { mine == theirs or not are_near(mine, theirs, ends) }
    }

    prove every first in firsts {
      are_near(first, spelling, ends) == are_near(spelling, first, ends)
    } by {
      nearness_is_mutual(first, spelling, ends)
    }

    near = firsts.filter_map(first => some((try typos_apart(spelling, first, ends), copy first)))
    if near.min_by(((count, _)) => count) is some((_, nearest)) {
      first_of[spelling] = nearest
    } else {
      first_of[spelling] = spelling
      firsts.push(spelling)
    }
  }

  first_of
}

// There are no chains, and no two groups were begun by spellings that are near each other.
pub spec fn is_well_grouped(first_of: Map<Text, Text>, ends: Endings) -> Bool {
  every spelling, first in first_of {
    first_of.get(first) == first
      and (spelling == first or are_near(spelling, first, ends))
      and every _, other in first_of { other == first or not are_near(first, other, ends) }
  }
}

// The most given comes first, and of equals the one that's near the most other players' write-ins,
// since that's likeliest to be what they all meant.
fn in_joining_order(counts: Map<Text, Int>, ends: Endings) -> List<Text> {
  claim every spelling: Text { result.has(spelling) == counts.has(spelling) }

  near_counts = players_near(counts, ends)
  counts.keys()
    .sorted_by(it => (-(counts.get(it) else never), -(near_counts.get(it) else 0), copy it))
}

// For each spelling, how many players gave another that's near it.
fn players_near(counts: Map<Text, Int>, ends: Endings) -> Map<Text, Int> {
  given = counts.map((spelling, count) => (copy spelling, count, typos.fingerprint(spelling)))
  var found = Map<Text, Int>()
  for at, (mine, my_count, my_print) in given {
    for (theirs, their_count, their_print) in given[..at] {
      if typos.may_be_within(my_print, their_print, 2)
          and typos_apart(mine, theirs, ends) is not none {
        found.get_or_insert(mine, 0) += their_count
        found.get_or_insert(theirs, 0) += my_count
      }
    }
  }

  found
}

pub spec fn are_near(a: Str, b: Str, ends: Endings) -> Bool { typos_apart(a, b, ends) is not none }

// Which of the two is commoner, or first in the alphabet, makes no difference.
pub proof fn nearness_is_mutual(a: Str, b: Str, ends: Endings) {
  claim are_near(a, b, ends) == are_near(b, a, ends)
}

// It's none unless the two are near. The longer decides, so it's the same whichever was meant.
fn typos_apart(a: Str, b: Str, ends: Endings) -> Int? {
  spec most = max(typos.forgiven_in(a), typos.forgiven_in(b))
  claim if max(a.char_count(), b.char_count()) >= 5
      and reading.numbers_in(a) == reading.numbers_in(b)
      and not ends.clash(a, b) {
    result == typos.between(a, b, most) or result == typos.between(b, a, most)
  } else {
    result is none
  }

  (longer, shorter) = if (a.char_count(), a) > (b.char_count(), b) { (a, b) } else { (b, a) }
  if longer.char_count() < shortest_misspelled { return none }
  count = try typos.between(longer, shorter, typos.forgiven_in(longer))

  // A different number is never a typo, since "episode 12" and "episode 13" are different answers.
  if reading.numbers_in(a) != reading.numbers_in(b) or ends.clash(a, b) { none } else { count }
}
