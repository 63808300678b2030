// Which entry of a list an answer names.
import ./entry { Entry }
import ./reading { Ending }
import ./typos

// An entry, with every spelling that names it. `names` has just one for each name, which
// leaves out a leading word "the". `endings` has the spellings of those that end with a number.
pub data Target {
  id: Text,
  names: List<Text>,
  spellings: List<Text>,
  endings: List<(Text, Ending)>,
}

// A name is kept with its "the" too, so that a typo in that word is forgiven like any other.
pub fn Target.new(id: Str, named: Entry) -> Target {
  claim result.id == id and result.has_each_spelling()
  claim every name in named.all_names() { result.names.has(reading.spelling_of(name)) }

  var spellings = List<Text>()
  for at, name in named.all_names() {
    invariant every done in named.all_names()[..at] { spellings.has(reading.spelling_of(done)) }
    invariant every spelling in spellings {
      any one in named.all_names() {
        spelling == reading.spelling_of(one) or spelling == reading.letters_of(one)
      }
    }

    for spelling in [reading.spelling_of(name), reading.letters_of(name)] {
      if not spellings.has(spelling) { spellings.push(spelling) }
    }
  }

  names = named.all_names().map(name => reading.spelling_of(name))
  Target { id, names, spellings, endings: endings_in(named) }
}

fn endings_in(named: Entry) -> List<(Text, Ending)> {
  var found = List<(Text, Ending)>()
  for name in named.all_names() {
    for ending in reading.endings_of(name) {
      found.push((reading.spelling_of(name), ending))
      found.push((reading.letters_of(name), ending))
    }
  }

  found
}

// Whether its spellings are its names, and otherwise only those with a "the" before them.
pub spec fn Target.has_each_spelling(self) -> Bool {
  (every name in @names { @spellings.has(name) }) and every spelling in @spellings {
    @names.has(spelling) or (reading.after_the(spelling) is some(rest) and @names.has(rest))
  }
}

// The typos between an answer and the nearest of an entry's names, or none if there are too
// many to forgive. The allowance depends only on the answer, so it favors no entry.
pub fn Target.typos_from(self, spelling: Str, ends: [Ending]) -> Int? {
  // An answer that has numbers is only ever near a name that has the same ones, or none.
  claim if result is not none and not reading.numbers_in(spelling).is_empty() {
    any name in @spellings {
      typos.between(spelling, name, typos.forgiven_in(spelling)) == result
        and (reading.numbers_in(name).is_empty()
          or reading.numbers_in(name) == reading.numbers_in(spelling))
    }
  }

  // It's only ever a typo for a name that doesn't end with a different number.
  claim if result is some(count) and count > 0 {
    any name in @spellings {
      typos.between(spelling, name, typos.forgiven_in(spelling)) == count
        and not @ends_otherwise(name, ends)
    }
  }

  fewest_typos(spelling, @spellings, name => @ends_otherwise(name, ends))
}

// Whether this one of its spellings ends with a different number than an answer does.
fn Target.ends_otherwise(self, name: Str, ends: [Ending]) -> Bool {
  @endings.any(((spelling, ending)) => spelling == name and ends.any(it => it.clashes_with(ending)))
}

// A name that `needs_exact` is forgiven no typo.
fn fewest_typos(spelling: Str, names: [Text], needs_exact: fn(Str) -> Bool) -> Int? {
  claim (result == 0) == names.has(spelling)
  claim if result is some(count) { count >= 0 }

  most = typos.forgiven_in(spelling)
  counts = names.filter_map(name => {
    count = try typos.between(spelling, name, most)
    if have_different_numbers(spelling, name) or (count > 0 and needs_exact(name)) { return none }
    some(count)
  })

  counts.min()
}

// "Episode 3" is no typo for "Episode 2", though "Episode" is, and "Pip1" is one for "Pip".
fn have_different_numbers(spelling: Str, name: Str) -> Bool {
  (typed, named) = (reading.numbers_in(spelling), reading.numbers_in(name))
  not typed.is_empty() and not named.is_empty() and typed != named
}

// The typos between an answer and the nearest name on the list, if they can be forgiven. This
// is for deciding about a "the". That goes by letters alone, since the spaces that set an ending
// apart mustn't change how an answer is spelled.
pub fn typos_to_names(spelling: Str, list: [Target]) -> Int? {
  claim if result is some(count) { count >= 0 }
  claim (result == 0) == list.any(target => target.names.has(spelling))

  list.filter_map(target => fewest_typos(spelling, target.names, _ => false)).min()
}

// The ids of the entries that one answer is closest to, as it was typed.
pub fn closest_to_typed(text: Str, list: [Target]) -> List<Text> {
  closest(reading.spellings_of([Text(text)], list)[0], reading.endings_of(text), list)
}

// Whether the answer is within a small typo of this entry, and no other is nearer.
pub spec fn is_closest(target: Target, spelling: Str, ends: [Ending], list: [Target]) -> Bool {
  target.typos_from(spelling, ends) is some(count)
    and every other in list { (other.typos_from(spelling, ends) else count) >= count }
}

// The ids of the entries that an answer is closest to. There are several if they tie.
pub fn closest(spelling: Str, ends: [Ending], list: [Target]) -> List<Text> {
  claim every target in list {
    if is_closest(target, spelling, ends, list) { result.has(target.id) }
  }

  claim every id in result {
    any target in list { target.id == id and is_closest(target, spelling, ends, list) }
  }

  // Nothing is listed twice, which would pass for a tie.
  claim result.size == list.count(target => is_closest(target, spelling, ends, list))

  fewest = list.filter_map(target => target.typos_from(spelling, ends)).min() else return []
  list.filter(target => target.typos_from(spelling, ends) == fewest).map(target => target.id)
}

pub spec fn has_only(ids: [Text], id: Text) -> Bool {
  ids.has(id) and every other in ids { other == id }
}

// An answer that matched nothing gives just the entry that it's then made a name of.
pub proof fn new_name_is_found(text: Str, named: Target, before: [Target], after: [Target]) {
  require closest_to_typed(text, before).is_empty()
  require every target in before + after { target.has_each_spelling() }
  require every target in after { target.id == named.id or before.has(target) }
  require after.has(named) and named.names.has(reading.spelling_of(text))

  claim has_only(closest_to_typed(text, after), named.id)

  typed = reading.spelling_of(text)
  prove every target in before { not target.spellings.has(typed) } by {
    own_name_is_found(text, target, before)
  }

  prove typos_to_names(typed, after) == 0
  prove reading.spellings_of([Text(text)], after)[0] == typed
}

// An answer that's one of an entry's spellings is no write-in, whatever becomes of its "the".
proof fn own_name_is_found(text: Str, target: Target, list: [Target]) {
  require list.has(target) and every other in list { other.has_each_spelling() }
  claim if target.spellings.has(reading.spelling_of(text)) {
    not closest_to_typed(text, list).is_empty()
  }

  typed = reading.spelling_of(text)
  if target.spellings.has(typed) {
    spelling = reading.spellings_of([Text(text)], list)[0]
    prove spelling == reading.spelling_among(text, list, [typed])
    prove spelling == typed or list.any(other => other.names.has(spelling))
    prove any other in list { other.spellings.has(spelling) }
  }
}
