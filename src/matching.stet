// Which entry of a list an answer names.
import ./entry { Entry }
import ./reading { Reading, after_the, letters_of, numbers_in, spelling_of }
import ./typos

// An entry, as answers are compared with it. `readings` has one for each spelling that names it.
// `bare` has one for each name, without its first word if that's "the".
pub data Target { id: Text, readings: List<Reading>, bare: List<Reading> }

// A name is kept with its "the" too, so that a typo in that word is forgiven like any other.
pub fn Target.new(id: Str, named: Entry) -> Target {
  claim result.id == id and result.has_each_spelling()
  claim every name in named.all_names() { is_among(spelling_of(name), result.bare) }

  names = named.all_names()
  bare = names.map(it => Reading { spelling: spelling_of(it), endings: reading.endings_of(it) })
  whole = List.filled_by(names.size, i => Reading { ..bare[i], spelling: letters_of(names[i]) })
  Target { id, readings: reading.pooled(bare + whole).values(), bare }
}

pub spec fn is_among(spelling: Str, readings: [Reading]) -> Bool {
  readings.any(it => it.spelling == spelling)
}

// Whether it's read by its bare spellings, and otherwise only by those with a "the" before them.
pub spec fn Target.has_each_spelling(self) -> Bool {
  (every name in @bare { is_among(name.spelling, @readings) }) and every name in @readings {
    is_among(name.spelling, @bare)
      or (after_the(name.spelling) is some(rest) and is_among(rest, @bare))
  }
}

// The typos between an answer and the nearest of an entry's names, or none if there are too
// many to forgive. The allowance depends only on the answer, so it favors no entry.
pub inline fn Target.typos_from(self, answer: Reading) -> Int? {
  spec most = typos.forgiven_in(answer.spelling)

  // An answer that has numbers is only ever near a name that has the same ones, or none.
  claim if result is not none and not numbers_in(answer.spelling).is_empty() {
    any name in @readings {
      typos.between(answer.spelling, name.spelling, most) == result
        and (numbers_in(name.spelling).is_empty()
          or numbers_in(name.spelling) == numbers_in(answer.spelling))
    }
  }

  // It's only ever a typo for a name that doesn't end with a different number.
  claim if result is some(count) and count > 0 {
    any name in @readings {
      typos.between(answer.spelling, name.spelling, most) == count
        and not reading.end_differently(answer, name)
    }
  }

  fewest_typos(answer, @readings)
}

// This and `typos_from` are inline so that the allowance is found once for a whole list.
inline fn fewest_typos(answer: Reading, names: [Reading]) -> Int? {
  claim (result == 0) == is_among(answer.spelling, names)
  claim if result is some(count) { count >= 0 }

  most = typos.forgiven_in(answer.spelling)
  counts = names.filter_map(name => {
    count = try typos.between(answer.spelling, name.spelling, most)
    if count == 0 or reading.numbers_agree_on_list(answer, name) { some(count) } else { none }
  })

  counts.min()
}

// The typos between a spelling and the nearest bare name on the list, if they can be forgiven. This
// is for deciding about a "the".
pub fn typos_to_names(spelling: Str, list: [Target]) -> Int? {
  claim if result is some(count) { count >= 0 }
  claim (result == 0) == list.any(target => is_among(spelling, target.bare))

  answer = Reading { spelling }
  list.filter_map(target => fewest_typos(answer, target.bare)).min()
}

// The ids of the entries that one answer is closest to, as it was typed.
pub fn closest_to_typed(text: Str, list: [Target]) -> List<Text> {
  closest(reading.of_answers([Text(text)], list)[0], list)
}

// Whether the answer is within a small typo of this entry, and no other is nearer.
pub spec fn is_closest(target: Target, answer: Reading, list: [Target]) -> Bool {
  target.typos_from(answer) is some(count)
    and every other in list { (other.typos_from(answer) else count) >= count }
}

// The ids of the entries that an answer is closest to. There are several if they tie.
pub fn closest(answer: Reading, list: [Target]) -> List<Text> {
  claim every target in list {
    if is_closest(target, answer, list) { result.has(target.id) }
  }

  claim every id in result {
    any target in list { target.id == id and is_closest(target, answer, list) }
  }

  // Nothing is listed twice, which would pass for a tie.
  claim result.size == list.count(target => is_closest(target, answer, list))

  fewest = list.filter_map(target => target.typos_from(answer)).min() else return []
  list.filter(target => target.typos_from(answer) == fewest).map(target => target.id)
}

pub fn is_write_in(answer: Reading, list: [Target]) -> Bool {
  claim result == closest(answer, list).is_empty()

  list.all(target => target.typos_from(answer) is none)
}

pub spec fn has_only(ids: [Text], id: Text) -> Bool {
  ids.has(id) and every other in ids { other == id }
}

// An answer that matched nothing gives just the entry that it's then made a name of.
pub proof fn new_name_is_found(text: Str, named: Target, before: [Target], after: [Target]) {
  require closest_to_typed(text, before).is_empty()
  require every target in before + after { target.has_each_spelling() }
  require every target in after { target.id == named.id or before.has(target) }
  require after.has(named) and is_among(spelling_of(text), named.bare)

  claim has_only(closest_to_typed(text, after), named.id)

  typed = spelling_of(text)
  prove every target in before { not is_among(typed, target.readings) } by {
    own_name_is_found(text, target, before)
  }

  prove typos_to_names(typed, after) == 0
  prove reading.spellings_of([Text(text)], after)[0] == typed
}

// An answer that's one of an entry's spellings is no write-in, whatever becomes of its "the".
proof fn own_name_is_found(text: Str, target: Target, list: [Target]) {
  require list.has(target) and every other in list { other.has_each_spelling() }
  claim if is_among(spelling_of(text), target.readings) {
    not closest_to_typed(text, list).is_empty()
  }

  typed = spelling_of(text)
  if is_among(typed, target.readings) {
    spelling = reading.spellings_of([Text(text)], list)[0]
    prove spelling == reading.spelling_among(text, list, [typed])
    prove spelling == typed or list.any(other => is_among(spelling, other.bare))
    prove any other in list { is_among(spelling, other.readings) }
  }
}
