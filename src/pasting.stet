// Reads entries from lines such as "Gull Rock | The Rock", which have a name and then any
// nicknames.
import unicode
import ./entry { Entry, EntryName, Nicknames, Source, TakenNames }

// `number` counts from 1, and counts blank lines too.
pub data BadLine { number: Int, reason: Text }

// Fails at the first line that breaks a rule, repeats a name or is one entry more than `most`.
pub fn check(text: Str, take taken: TakenNames, most: Int) {
  var count = 0
  for i, line in text.lines() {
    if line.is_blank() { continue }
    number = i + 1
    count += 1
    if count > most { fail BadLine { number, reason: "Keep to {most} entries." } }
    (name, _) = names_on(line, number)
    if taken.clash_with(name) is some(reason) { fail BadLine { number, reason } }
    taken.add(name)
  }
}

// The text has to have passed `check`.
pub fn entries_in(text: Str, list: Source) -> List<Entry> {
  claim every added in result { added.list == list }

  text.lines().filter(line => not line.is_blank()).map(line => {
    (name, nicknames) = names_on(line, 0) catch _ { panic("each line was checked") }
    Entry { name, nicknames, list }
  })
}

fn names_on(line: Str, number: Int) -> (EntryName, Nicknames) {
  parts = line.split('|').list().map(part => unicode.trim(part))
  name = EntryName.of(parts[0])
    else fail BadLine { number, reason: "Enter a name of up to 60 characters." }

  var others = List<EntryName>()
  for part in parts[1..] {
    if part.is_blank() { continue }
    nickname = EntryName.of(part)
      else fail BadLine { number, reason: "Keep each nickname to 60 characters." }
    others.push(nickname)
  }

  nicknames = Nicknames.of(others) else fail BadLine { number, reason: "Keep to 20 nicknames." }
  (name, nicknames)
}
