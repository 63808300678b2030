import ./helpers/fixtures { places_for }

test "names, nicknames and typos go to their character, and a tie waits" {
  expect places_for(["Mara Quill", "the captian", "Mora", "MIRA!", "Quill", "Seagull"])
    == ["mara", "mara", "mara or mira", "mira", "mara or mira", "+seagull"]
  expect places_for([]).is_empty()
}

test "a tie waits even if everyone else has chosen one of the two" {
  expect places_for(["Mara", "Mara", "Mara", "Mora"])[3] == "mara or mira"
}

const samples: [AnswerText] = [
  "storm", "store", "stare", "Stork", "stark", "Mora", "Mara", "STORE!",
]

type Sample = Int where 0 <= it < 8

test "the order of the answers makes no difference" (picks: List<Sample>) {
  texts = picks.map(pick => copy samples[pick])
  expect places_for(texts.reversed()) == places_for(texts).reversed()
}
