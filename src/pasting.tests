// Each entry's names, or else the message for the first bad line. The list has a Gull Rock.
fn pasted(text: Str, most: Int = 500) -> Text {
  added = new_entries(text, :cast, TakenNames(["Gull Rock"]), most) catch bad {
    return "{bad.number}: {bad.reason}"
  }

  added.map(it => it.all_names().join("/")).join("; ")
}

test "blank lines, empty nicknames and spaces around a bar are skipped" {
  expect pasted("\n Hello, Sailor\u{a0}|Ep 2 || \u{200b} |\tTwo|\r\n \nPilot\n")
    == "Hello, Sailor/Ep 2/Two; Pilot"
  expect pasted(each("", "\n \n")) == ""
}

test "a name can't be repeated, though a nickname can" {
  expect pasted("Cove\n\nthe gull rock") == "3: Gull Rock is already on the list."
  expect pasted("The Cove\n{each("cove!", "TheCove")}") == "2: The Cove is already on the list."
  expect pasted("Cove | Gull Rock\nBay | Gull Rock | Cove") == "Cove/Gull Rock; Bay/Gull Rock/Cove"
}

test "a line follows the rules for an entry" {
  (longest, twenty) = ("é".repeat(60), "|a|".repeat(20))
  expect pasted(" {longest} | {longest} ") == "{longest}/{longest}"
  expect pasted("Cove{twenty}") == "Cove{"/a".repeat(20)}"
  expect pasted(each("{longest}e", "|", " | Cove")) == "1: Enter a name of up to 60 characters."
  expect pasted("Cove | {longest}e") == "1: Keep each nickname to 60 characters."
  expect pasted("Cove{twenty}b") == "1: Keep to 20 nicknames."
}

test "the first bad line is the one that's named, whatever is wrong with later ones" {
  expect pasted("a\na\n|\nb", most: 2) == "2: a is already on the list."
  expect pasted("a\n|\na\nb", most: 2) == "2: Enter a name of up to 60 characters."
  expect pasted("a\n\nb\n\nc\na", most: 2) == "5: Keep to 2 entries."
  expect pasted("a\n\nb\n\n", most: 2) == "a; b"
}

test "any text is either refused or read, with an entry for each line that isn't blank" (
  lines: List<List<Text>>,
) {
  text = lines.map(parts => parts.join("|")).join("\n")
  added = new_entries(text, :cast, TakenNames([]), 500) catch bad {
    expect not text.lines()[bad.number - 1].is_blank()
    return
  }

  expect added.size == text.lines().count(line => not line.is_blank())
  expect saved_entries(text, :cast) == added
}

test "saved lines are still read once two of their names have come to be spelled alike" {
  expect pasted("Alien³\nAlien 3") == "2: Alien³ is already on the list."
  expect saved_entries("Alien³\nAlien 3", :anything).map(it => Text(it.name))
    == ["Alien³", "Alien 3"]
}
