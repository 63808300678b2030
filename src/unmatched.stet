// The answers that matched nothing on a list, from which a host learns what nicknames it's missing.
import calls
import fields
import server/backend { Staff }
import ./access
import ./entries
import ./entry { Entry, EntryName, Nicknames, Source }
import ./matching { Target }
import ./round { AnswerText }
import ./state { State }
import ./typos

const rounds_read = 8

// Answers that are spelled alike. `text` is the commonest way that they were typed.
pub data Row { key text: EntryName, count: Int }

pub Row is fields.Fields

export query on_list(host: Staff, db: State, list: Source) -> List<Row> {
  access.check_list(db, list)
  boards = access.latest_boards_on(db, host, list, rounds_read)

  // A saved answer's spelling and place came from the list as it was, so only its text is used.
  texts = boards.flat_map(saved => saved.answers.map(answer => as_name(answer.text)))
  rows_of(texts, entries.targets(db, list))
}

// Makes a row's text a nickname of an entry. It takes no Edit, since it adds to whatever the entry
// has by now, and so can't undo another host's change.
export mutation add_nickname(_host: Staff, edit db: State, id: Text, text: EntryName) {
  saved = access.listed_entry(db, id)

  // The row may be out of date, and a nickname that two entries share would wait for a ruling.
  matches = matching.closest_to_typed(text, entries.targets(db, saved.list))
  if not matches.is_empty() {
    names = matches.map(it => entries.name_of(db, saved.list, it))
    fail calls.invalid("“{text}” already matches {names.join(" or ")}.")
  }

  nicknames = Nicknames.of(saved.nicknames + [text])
    else fail calls.invalid("{saved.name} already has 20 nicknames, which is the limit.")
  db.entries.put(id, Entry { ..saved, nicknames })
}

fn as_name(answer: AnswerText) -> EntryName {
  EntryName.of(answer.trim()) else panic("a blank answer isn't saved")
}

fn rows_of(texts: [EntryName], list: [Target]) -> List<Row> {
  var counts = Map<EntryName, Int>()
  for text in texts { counts.get_or_insert(text, 0) += 1 }
  ways = counts.map((text, count) => Row { text, count })
  write_ins = ways.filter(way => matching.closest_to_typed(way.text, list).is_empty())
  in_order(merged(in_order(write_ins)))
}

// Joins the ways of typing each spelling, under the text of the first.
fn merged(ways: [Row]) -> List<Row> {
  // They name nothing on the list, so it's left out of spelling them.
  spellings = matching.spellings_of(ways.map(way => Text(way.text)), [])
  var rows = Map<Text, Row>()
  for i, way in ways {
    rows.get_or_insert(spellings[i], Row { text: way.text, count: 0 }).count += way.count
  }

  rows.values()
}

// The most given comes first. Ties go by the letters, or else "Zed" would come before "ant".
fn in_order(rows: [Row]) -> List<Row> {
  keyed = rows.map(row => (-row.count, typos.letters_of(row.text), copy row.text))
  keyed.sorted().map(((count, _, text)) => Row { text, count: -count })
}
