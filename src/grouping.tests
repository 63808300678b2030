import ./matching { small_cast }

// Says where each answer goes: to a character's id, a +write-in, or a ruling between ids.
fn grouped(texts: [AnswerText]) -> List<Text> {
  typed = texts.map(text => Typed { player_id: "someone", text })
  board_for(Prompt { id: 1, question: "Who?" }, typed, small_cast()).answers
    .map(answer => match answer.place {
      :grouped(:entry(id)) => copy id
      :grouped(:write_in(id)) => "+{id}"
      :waiting(ids) => ids.join(" or ")
    })
}

test "names, nicknames and typos go to their character, and a tie waits" {
  expect grouped(["Mara Quill", "the captian", "Mora", "MIRA!", "Quill", "Seagull"])
    == ["mara", "mara", "mara or mira", "mira", "mara or mira", "+seagull"]
  expect grouped([]).is_empty()
}

test "a tie waits even if everyone else has chosen one of the two" {
  expect grouped(["Mara", "Mara", "Mara", "Mora"])[3] == "mara or mira"
}

test "a misspelled write-in joins the commoner spelling" {
  expect grouped(["Seagul", "Seagull", "the seagull"]) == ["+seagull", "+seagull", "+seagull"]
}

test "a write-in's “the” is dropped even with no space, if someone gave the rest" {
  expect grouped(["TheSeagull", each("seagull", "the seagull")]) == ["+seagull", "+seagull"]
  expect grouped(["theater", "Theatre"]) == ["+theater", "+theater"]
  expect grouped(["the cake", "the lake"]) == ["+cake", "+lake"]
}

test "write-ins aren't joined by a chain of typos" {
  expect grouped(["storm", "storm", "store", "stare"]) == ["+storm", "+storm", "+storm", "+stare"]
}

test "short write-ins and different numbers are kept apart" {
  expect grouped(["cake", "lake"]) == ["+cake", "+lake"]
  expect grouped(["Episode 12", "Episode 13"]) == ["+episode12", "+episode13"]
}

test "different numbers are kept apart even if they have the same digits" {
  expect grouped(["S1E12", "S11E2"]) == ["+s1e12", "+s11e2"]
}

test "every episode of a series has its own group, which forgives a typo in its words" {
  (first, second) = each(("Season ", " Episode "), ("Series ", "x"), ("Book ", ", part "))
  var texts = List<AnswerText>()
  for season in 1..=12 {
    for episode in 1..=24 {
      correct = "{first}{season}{second}{episode}"
      for text in [correct, correct, correct[1..]] { texts.push(AnswerText.of(text) else never) }
    }
  }

  groups = grouped(texts)
  expect Set.of(groups.chunks(3).map(episode => copy episode[0])).size == 12 * 24
  expect groups.chunks(3).all(episode => episode[2] == episode[0])
}

const samples: [AnswerText] = [
  "storm", "store", "stare", "Stork", "stark", "Mora", "Mara", "STORE!",
]

type Sample = Int where 0 <= it < 8

test "the order of the answers makes no difference" (picks: List<Sample>) {
  texts = picks.map(pick => copy samples[pick])
  expect grouped(texts.reversed()) == grouped(texts).reversed()
}
