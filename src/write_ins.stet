// Groups the answers that match nothing on their prompt's list.
import ./endings { Ending }
import ./typos

// One spelling, how many players gave it, and the numbers that they ended it with.
pub data WriteIn { spelling: Text, count: Int, endings: List<Ending> }

// Write-ins have no list to be checked against, and "cake" is as likely to be meant as "lake".
const shortest_misspelled = 5

pub spec fn are_near(a: Str, b: Str) -> Bool {
  most = max(typos.forgiven_in(a), typos.forgiven_in(b))
  max(a.char_count(), b.char_count()) >= 5
    and (typos.between(a, b, most) is not none or typos.between(b, a, most) is not none)
    and typos.numbers_in(a) == typos.numbers_in(b)
}

// Each group is known by the spelling that began it. This gives that for each write-in's spelling.
pub fn grouped(write_ins: [WriteIn]) -> Map<Text, Text> {
  var first_of = Map<Text, Text>(), firsts = List<WriteIn>()
  for write_in in in_joining_order(write_ins) {
    near = firsts.filter_map(first => some((try typos_apart(write_in, first), copy first.spelling)))
    if near.min_by(((count, _)) => count) is some((_, nearest)) {
      first_of[write_in.spelling] = nearest
    } else {
      first_of[write_in.spelling] = write_in.spelling
      firsts.push(write_in)
    }
  }

  first_of
}

// The most given comes first, and of equals the one that's near the most other players' write-ins,
// since that's likeliest to be what they all meant.
fn in_joining_order(write_ins: [WriteIn]) -> List<WriteIn> {
  fingerprints = write_ins.map(it => typos.fingerprint(it.spelling))
  var players_near = List.filled(write_ins.size, 0)
  for i, mine in write_ins {
    for j, theirs in write_ins[..i] {
      if typos.may_be_within(fingerprints[i], fingerprints[j], 2)
          and typos_apart(mine, theirs) is not none {
        players_near[i] += theirs.count
        players_near[j] += mine.count
      }
    }
  }

  List.filled_by(write_ins.size, i => i)
    .sorted_by(i => (-write_ins[i].count, -players_near[i], write_ins[i].spelling[..]))
    .map(i => copy write_ins[i])
}

// It's none unless the two are near. The longer decides, so it's the same whichever was meant.
fn typos_apart(a: WriteIn, b: WriteIn) -> Int? {
  is_a_longer = (a.spelling.char_count(), a.spelling[..]) > (b.spelling.char_count(), b.spelling[..])
  (longer, shorter) =
    if is_a_longer { (a.spelling[..], b.spelling[..]) } else { (b.spelling[..], a.spelling[..]) }
  if longer.char_count() < shortest_misspelled { return none }
  count = try typos.between(longer, shorter, typos.forgiven_in(longer))

  // A different number is never a typo, since "episode 12" and "episode 13" are different answers.
  if typos.numbers_in(longer) != typos.numbers_in(shorter) { return none }
  if a.endings.any(mine => b.endings.any(it => it.clashes_with(mine))) { return none }
  count
}
