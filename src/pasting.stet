// Reads entries from lines such as "Gull Rock | The Rock", which have a name and then any
// nicknames.
import unicode
import ./entry { Entry, EntryName, Nicknames, Source, TakenNames }

// `number` counts from 1, and counts blank lines too.
pub data BadLine { number: Int, reason: Text }

// Reads what a host has just typed. It fails at the first line that breaks a rule, repeats a name
// or is one entry more than `most`.
pub fn new_entries(text: Str, list: Source, take taken: TakenNames, most: Int) -> List<Entry> {
  claim if succeeds {
    every added in result { added.list == list }
  }

  var found = List<Entry>()
  for i, line in text.lines() {
    if line.is_blank() { continue }
    number = i + 1
    if found.size >= most { fail BadLine { number, reason: "Keep to {most} entries." } }
    added = entry_on(line, number, list)
    if taken.clash_with(added.name) is some(reason) { fail BadLine { number, reason } }
    taken.add(added.name)
    found.push(added)
  }

  found
}

// Reads lines that were saved earlier. It doesn't look for repeats, since two names that differed
// under an earlier release's rules may be spelled alike now.
pub fn saved_entries(text: Str, list: Source) -> List<Entry> {
  var found = List<Entry>()
  for i, line in text.lines() {
    if not line.is_blank() { found.push(entry_on(line, i + 1, list)) }
  }

  found
}

fn entry_on(line: Str, number: Int, list: Source) -> Entry {
  parts = line.split('|').list().map(part => unicode.trim(part))
  name = EntryName.of(parts[0])
    else fail BadLine { number, reason: "Enter a name of up to 60 characters." }

  var others = List<EntryName>()
  for part in parts[1..] {
    if part.is_blank() { continue }
    nickname = EntryName.of(part)
      else fail BadLine { number, reason: "Keep each nickname to 60 characters." }
    others.push(nickname)
  }

  nicknames = Nicknames.of(others) else fail BadLine { number, reason: "Keep to 20 nicknames." }
  Entry { name, nicknames, list }
}
