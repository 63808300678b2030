// The answers that matched nothing on a list, from which a host learns what nicknames it's missing.
import calls
import fields
import server/backend { Staff }
import ./access
import ./entries
import ./entry { Entry, EntryName, Nicknames, Source }
import ./matching { Target }
import ./prompt_lists
import ./reading { Reading }
import ./round { AnswerText }
import ./state { State }
import ./typos { may_be_within }

const rounds_read = 8

// Answers that are spelled alike. `text` is the commonest way that they were typed.
pub data Row { key text: EntryName, count: Int }

pub Row is fields.Fields

export query on_list(host: Staff, db: State, list: Source) -> List<Row> {
  // The rows have only answers to prompts on this list, and count no more than there were.
  spec answers = answers_on(db, host, list)
  claim if succeeds {
    every row in result { answers.has(row.text) }
  }

  claim if succeeds { result.sum(row => row.count) <= answers.size }

  access.check_list(db, list)
  rows_of(answers_on(db, host, list), entries.targets(db, list))
}

// A saved answer's spelling and place came from the list as it was, so this has only its text.
fn answers_on(db: State, host: Staff, list: Source) -> List<EntryName> {
  spec boards = access.latest_boards_on(db, host, list, rounds_read)
  claim result.size == boards.sum(saved => saved.answers.size)
  claim every text in result {
    any saved in boards {
      saved.source == list and saved.answers.any(it => it.text.trim() == text)
    }
  }

  answers = access.latest_boards_on(db, host, list, rounds_read).flat_map(saved => saved.answers)
  answers.map(answer => as_name(answer.text))
}

// Makes a row's text a nickname of an entry. It takes no Edit, since it adds to whatever the entry
// has by now, and so can't undo another host's change.
export mutation add_nickname(_host: Staff, edit db: State, id: Text, text: EntryName) {
  claim succeeds
    == ((old db).entries.row(id) is some(was)
      and not was.is_removed
      and access.has_list(old db, was.list)
      and was.nicknames.size < 20
      and matching.closest_to_typed(text, entries.targets(old db, was.list)).is_empty())

  // Nothing changes but this entry's nicknames, and none of those is lost.
  claim identical(db, State { ..old db, entries: db.entries })
  claim every other: Text {
    other == id or db.entries.row(other) == (old db).entries.row(other)
  }

  claim if fails {
    identical(db, old db)
  } else {
    (old db).entries.row(id) is some(was)
      and db.entries.row(id) is some(now)
      and now.nicknames == was.nicknames + [text]
      and now == Entry { ..was, nicknames: now.nicknames }
  }

  // Trying the text then gives this entry, and no other.
  claim if succeeds and db.entries.row(id) is some(now) {
    if entries.targets(db, now.list) returns after and Target(id, now) returns _ {
      if matching.closest_to_typed(text, after) returns found { matching.has_only(found, id) }
    }
  }

  saved = access.listed_entry(db, id)

  // The row may be out of date, and a nickname that two entries share would wait for a ruling.
  before = entries.targets(db, saved.list)
  matches = matching.closest_to_typed(text, before)
  if not matches.is_empty() {
    names = matches.map(it => prompt_lists.name_of(db, saved.list, it))
    fail calls.invalid("“{text}” already matches {names.join(" or ")}.")
  }

  nicknames = Nicknames.of(saved.nicknames + [text])
    else fail calls.invalid("{saved.name} already has 20 nicknames, which is the limit.")
  db.entries.put(id, Entry { ..saved, nicknames })

  spec named = db.entries.row(id) else never
  prove named.all_names().has(text)
  proof matching.new_name_is_found(text, Target(id, named), before, entries.targets(db, named.list))
}

fn as_name(answer: AnswerText) -> EntryName {
  EntryName.of(answer.trim()) else panic("a blank answer isn't saved")
}

fn rows_of(texts: [EntryName], list: [Target]) -> List<Row> {
  claim every row in result { texts.has(row.text) }
  claim result.sum(row => row.count) <= texts.size

  ways = in_order(counted(texts))
  given = ways.map(way => reading.spelling_of(way.text))
  fingerprints = list.map(target => target.readings.map(it => typos.fingerprint(it.spelling)))

  // The commonest way of typing a spelling comes first, and so gives the row its text. But that has
  // to match nothing by itself, or a host couldn't add it. "PartIII" may pass for "Part II".
  var rows = Map<Text, Row>(), missed = Set<Text>()
  for at, way in ways {
    invariant every _, row in rows { texts.has(row.text) and row.count >= 0 }
    invariant rows.values().sum(row => row.count) <= ways[..at].sum(it => it.count)

    near = entries_near(way.text, list, fingerprints)
    spelling = reading.spelling_among(way.text, near, given)
    edit row = rows.get_or_insert(spelling, Row { text: way.text, count: 0 })
    row.count += way.count
    if missed.has(spelling) { continue }
    if matching.is_write_in(Reading { spelling, endings: reading.endings_of(way.text) }, near) {
      missed.add(spelling)
      row.text = way.text
    }
  }

  rows.retain((spelling, _) => missed.has(spelling))
  in_order(rows.values())
}

fn counted(texts: [EntryName]) -> List<Row> {
  claim every row in result { texts.has(row.text) and row.count > 0 }
  claim result.sum(row => row.count) == texts.size

  var counts = Map<EntryName, Int>()
  for text in texts { counts.get_or_insert(text, 0) += 1 }
  counts.map((text, count) => Row { text, count })
}

// Leaves out most of the entries that an answer is far from, with or without a leading "the". The
// rows are found again after each save in the club, and matching eight rounds' answers to every
// name would take seconds.
fn entries_near(text: Str, list: [Target], fingerprints: [List<u64>]) -> List<Target> {
  letters = reading.letters_of(text)
  most = typos.forgiven_in(letters)
  whole = typos.fingerprint(letters)
  rest = typos.fingerprint(reading.after_the(letters) else letters)
  var near = List<Target>()
  for i, names in fingerprints {
    may_match = names.any(it => may_be_within(it, whole, most) or may_be_within(it, rest, most))
    if may_match { near.push(list[i]) }
  }

  near
}

// The most given comes first. Ties go by the letters, or else "Zed" would come before "ant".
fn in_order(rows: [Row]) -> List<Row> {
  claim every row in result { rows.has(row) }
  claim result.sum(row => row.count) == rows.sum(row => row.count)

  keyed = rows.map(row => (-row.count, reading.letters_of(row.text), copy row.text))
  keyed.sorted().map(((count, _, text)) => Row { text, count: -count })
}
