// The answers that matched nothing on a list, from which a host learns what nicknames it's missing.
import calls
import fields
import server/backend { Staff }
import ./access
import ./entries
import ./entry { Entry, EntryName, Nicknames, Source }
import ./matching { Target }
import ./round { AnswerText }
import ./state { State }
import ./typos

const rounds_read = 8

// Answers that are spelled alike. `text` is the commonest way that they were typed.
pub data Row { key text: EntryName, count: Int }

pub Row is fields.Fields

export query on_list(host: Staff, db: State, list: Source) -> List<Row> {
  access.check_list(db, list)
  boards = access.latest_boards_on(db, host, list, rounds_read)

  // A saved answer's spelling and place came from the list as it was, so only its text is used.
  texts = boards.flat_map(saved => saved.answers.map(answer => as_name(answer.text)))
  rows_of(texts, entries.targets(db, list))
}

// Makes a row's text a nickname of an entry. It takes no Edit, since it adds to whatever the entry
// has by now, and so can't undo another host's change.
export mutation add_nickname(_host: Staff, edit db: State, id: Text, text: EntryName) {
  saved = access.listed_entry(db, id)

  // The row may be out of date, and a nickname that two entries share would wait for a ruling.
  matches = matching.closest_to_typed(text, entries.targets(db, saved.list))
  if not matches.is_empty() {
    names = matches.map(it => entries.name_of(db, saved.list, it))
    fail calls.invalid("“{text}” already matches {names.join(" or ")}.")
  }

  nicknames = Nicknames.of(saved.nicknames + [text])
    else fail calls.invalid("{saved.name} already has 20 nicknames, which is the limit.")
  db.entries.put(id, Entry { ..saved, nicknames })
}

fn as_name(answer: AnswerText) -> EntryName {
  EntryName.of(answer.trim()) else panic("a blank answer isn't saved")
}

fn rows_of(texts: [EntryName], list: [Target]) -> List<Row> {
  var counts = Map<EntryName, Int>()
  for text in texts { counts.get_or_insert(text, 0) += 1 }
  ways = in_order(counts.map((text, count) => Row { text, count }))
  given = ways.map(way => typos.spelling_of(way.text))
  fingerprints = list.map(target => target.spellings.map(it => typos.fingerprint(it)))

  // The commonest way of typing a spelling comes first, and so gives the row its text.
  var rows = Map<Text, Row>()
  for way in ways {
    near = entries_near(way.text, list, fingerprints)
    spelling = matching.spelling_among(way.text, near, given)
    if matching.closest(spelling, near).is_empty() {
      rows.get_or_insert(spelling, Row { text: way.text, count: 0 }).count += way.count
    }
  }

  in_order(rows.values())
}

// Leaves out most of the entries that an answer is far from, with or without a leading "the". The
// rows are found again after each save in the club, and matching eight rounds' answers to every
// name would take seconds.
fn entries_near(text: Str, list: [Target], fingerprints: [List<u64>]) -> List<Target> {
  letters = typos.letters_of(text)
  most = typos.forgiven_in(letters)
  whole = typos.fingerprint(letters)
  rest = typos.fingerprint(typos.after_the(letters) else letters)
  var near = List<Target>()
  for i, names in fingerprints {
    if names.any(
      it => typos.may_be_within(it, whole, most) or typos.may_be_within(it, rest, most)
    ) {
      near.push(list[i])
    }
  }

  near
}

// The most given comes first. Ties go by the letters, or else "Zed" would come before "ant".
fn in_order(rows: [Row]) -> List<Row> {
  keyed = rows.map(row => (-row.count, typos.letters_of(row.text), copy row.text))
  keyed.sorted().map(((count, _, text)) => Row { text, count: -count })
}
