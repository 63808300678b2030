// The answers that matched nothing on a list, from which a host learns what nicknames it's missing.
import calls
import fields
import server/backend { Staff }
import ./access
import ./counting { counted }
import ./entries
import ./entry { Entry, EntryName, Nicknames, Source }
import ./matching { Target }
import ./prompt_lists
import ./reading { Reading, letters_of }
import ./round { AnswerText }
import ./state { State }
import ./typos

const rounds_read = 8

// Answers that are spelled alike. `text` is the commonest way that they were typed, of those that
// match nothing by themselves, and `count` counts every way.
pub data Row { key text: EntryName, count: Int }

pub Row is fields.Fields

export query on_list(host: Staff, db: State, list: Source) -> List<Row> {
  // The rows have only answers to prompts on this list, and count no more than there were.
  spec answers = answers_on(db, host, list)
  claim if succeeds {
    every row in result { answers.has(row.text) }
  }

  claim if succeeds { result.sum(row => row.count) <= answers.size }

  access.check_list(db, list)
  rows_of(answers_on(db, host, list), entries.targets(db, list))
}

// A saved answer's spelling and place came from the list as it was, so this has only its text.
fn answers_on(db: State, host: Staff, list: Source) -> List<EntryName> {
  spec boards = access.latest_boards_on(db, host, list, rounds_read)
  claim result.size == boards.sum(saved => saved.answers.size)
  claim every text in result {
    any saved in boards {
      saved.source == list and saved.answers.any(it => it.text.trim() == text)
    }
  }

  answers = access.latest_boards_on(db, host, list, rounds_read).flat_map(saved => saved.answers)
  answers.map(answer => as_name(answer.text))
}

// Makes a row's text a nickname of an entry. It takes no Edit, since it adds to whatever the entry
// has by now, and so can't undo another host's change.
export mutation add_nickname(_host: Staff, edit db: State, id: Text, text: EntryName) {
  claim succeeds
    == ((old db).entries.row(id) is some(was)
      and not was.is_removed
      and access.has_list(old db, was.list)
      and was.nicknames.size < 20
      and matching.closest_to_typed(text, entries.targets(old db, was.list)).is_empty())

  // Nothing changes but this entry's nicknames, and none of those is lost.
  claim identical(db, State { ..old db, entries: db.entries })
  claim every other: Text {
    other == id or db.entries.row(other) == (old db).entries.row(other)
  }

  claim if fails {
    identical(db, old db)
  } else {
    (old db).entries.row(id) is some(was)
      and db.entries.row(id) is some(now)
      and now.nicknames == was.nicknames + [text]
      and now == Entry { ..was, nicknames: now.nicknames }
  }

  // Trying the text then gives this entry, and no other.
  claim if succeeds and db.entries.row(id) is some(now) {
    if entries.targets(db, now.list) returns after and Target(id, now) returns _ {
      if matching.closest_to_typed(text, after) returns found { matching.has_only(found, id) }
    }
  }

  saved = access.listed_entry(db, id)

  // The row may be out of date, and a nickname that two entries share would wait for a ruling.
  before = entries.targets(db, saved.list)
  matches = matching.closest_to_typed(text, before)
  if not matches.is_empty() {
    names = matches.map(it => prompt_lists.name_of(db, saved.list, it))
    fail calls.invalid("“{text}” already matches {names.join(" or ")}.")
  }

  nicknames = Nicknames.of(saved.nicknames + [text])
    else fail calls.invalid("{saved.name} already has 20 nicknames, which is the limit.")
  db.entries.put(id, Entry { ..saved, nicknames })

  spec named = db.entries.row(id) else never
  prove named.all_names().has(text)
  proof matching.new_name_is_found(text, Target(id, named), before, entries.targets(db, named.list))
}

fn as_name(answer: AnswerText) -> EntryName {
  EntryName.of(answer.trim()) else panic("a blank answer isn't saved")
}

// ## Making rows

// One way of typing an answer, letter for letter, and how many times it was given.
data Way { text: EntryName, times: Int }

// The ways that have one spelling, with the commonest first.
data Alike { spelling: Text, ways: List<Way> }

spec fn times_of(ways: [Way]) -> Int { ways.sum(way => way.times) }

fn rows_of(texts: [EntryName], list: [Target]) -> List<Row> {
  claim every row in result { texts.has(row.text) }
  claim result.sum(row => row.count) <= texts.size

  sieve = Sieve(list)
  gathered = by_spelling(ways_of(texts), sieve)
  var rows = List<Row>()
  for at, alike in gathered {
    invariant every row in rows { texts.has(row.text) }
    invariant rows.sum(row => row.count) <= gathered[..at].sum(it => times_of(it.ways))

    if row_for(alike, sieve) is some(row) { rows.push(row) }
  }

  rows.sorted_by(row => rank(row.text, row.count))
}

// The commonest comes first.
fn ways_of(texts: [EntryName]) -> List<Way> {
  claim every way in result { texts.has(way.text) and way.times > 0 }
  claim times_of(result) == texts.size

  ways = counted(texts).map((text, times) => Way { text, times })
  ways.sorted_by(way => rank(way.text, way.times))
}

fn by_spelling(ways: [Way], sieve: Sieve) -> List<Alike> {
  claim every alike in result {
    every way in alike.ways { ways.has(way) }
  }

  claim result.sum(alike => times_of(alike.ways)) == times_of(ways)

  given = ways.map(way => reading.spelling_of(way.text))
  var found = Map<Text, List<Way>>()
  for at, way in ways {
    invariant found.values().sum(times_of) == times_of(ways[..at])
    invariant every _, its_ways in found { its_ways.all(it => ways.has(it)) }

    found.get_or_insert(sieve.spelling_among(way.text, given), []).push(way)
  }

  found.map((spelling, its_ways) => Alike { spelling, ways: its_ways })
}

// A host can only add a way that matches nothing by itself, so there's no row if they all match.
// Some may and others not, since "PartIII" passes for "Part II" and "Part III" doesn't.
fn row_for(alike: Alike, sieve: Sieve) -> Row? {
  claim if result is some(row) {
    row.count == times_of(alike.ways) and alike.ways.any(way => way.text == row.text)
  }

  near = sieve.near([alike.spelling])
  shown = try alike.ways.first_where(way => {
    answer = Reading { spelling: alike.spelling, endings: reading.endings_of(way.text) }
    matching.is_write_in(answer, near)
  })

  Row { text: shown.text, count: alike.ways.sum(way => way.times) }
}

// The most given comes first. Ties go by the letters, or else "Zed" would come before "ant".
fn rank(text: Str, count: Int) -> (Int, Text, Text) { (-count, letters_of(text), Text(text)) }

// ## Leaving out distant entries
// The rows are found again after each save in the club, and matching eight rounds' answers to every
// name would take seconds.

// `by_length` has the fingerprint of each spelling on the list, and the position of its entry.
type Sieve { list: [Target], by_length: Map<Int, List<(u64, Int)>> }

fn Sieve.new(list: [Target]) -> Sieve {
  var by_length = Map<Int, List<(u64, Int)>>()
  for at, target in list {
    for name in target.readings {
      edit same_length = by_length.get_or_insert(name.spelling.char_count(), [])
      same_length.push((typos.fingerprint(name.spelling), at))
    }
  }

  Sieve { list, by_length }
}

// It has every entry that one of these spellings could match, and few others.
fn Sieve.near(self, spellings: [Str]) -> List<Target> {
  var positions = Set<Int>()
  for spelling in spellings {
    (mine, most) = (typos.fingerprint(spelling), typos.forgiven_in(spelling))
    for length in spelling.char_count() - most..=spelling.char_count() + most {
      fingerprints = @by_length.get(length) else continue
      for (theirs, at) in fingerprints {
        if typos.may_be_within(mine, theirs, most) { positions.add(at) }
      }
    }
  }

  var near = List<Target>()
  for at in positions { near.push(@list[at]) }
  near
}

// The list only has a say in a spelling whose letters begin with "the".
fn Sieve.spelling_among(self, text: Str, given: [Text]) -> Text {
  letters = letters_of(text)
  rest = reading.after_the(letters) else return letters
  reading.spelling_among(text, @near([letters, rest]), given)
}
