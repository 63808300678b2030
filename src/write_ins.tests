import random
import ./entry { Entry }
import ./grouping { Typed, board_for }
import ./matching { Target }
import ./round { AnswerText, Prompt }
import ./scoring
import ./helpers/fixtures { open_board, places_for, ways_to_count }

// ## Beside a list

test "a misspelled write-in joins the commoner spelling" {
  expect places_for(["Seagul", "Seagull", "the seagull"]) == ["+seagull", "+seagull", "+seagull"]
}

test "write-ins aren't joined by a chain of typos" {
  expect places_for(["storm", "storm", "store", "stare"])
    == ["+storm", "+storm", "+storm", "+stare"]
}

test "short write-ins and different numbers are kept apart" {
  expect places_for(["cake", "lake"]) == ["+cake", "+lake"]
  expect places_for(["Episode 12", "Episode 13"]) == ["+episode12", "+episode13"]
}

test "different numbers are kept apart even if they have the same digits" {
  expect places_for(["S1E12", "S11E2"]) == ["+s1e12", "+s11e2"]
}

test "every episode of a series has its own group, which forgives a typo in its words" {
  (first, second) = each(("Season ", " Episode "), ("Series ", "x"), ("Book ", ", part "))
  var texts = List<AnswerText>()
  for season in 1..=12 {
    for episode in 1..=24 {
      correct = "{first}{season}{second}{episode}"
      for text in [correct, correct, correct[1..]] { texts.push(AnswerText.of(text) else never) }
    }
  }

  groups = places_for(texts)
  expect Set.of(groups.chunks(3).map(episode => copy episode[0])).size == 12 * 24
  expect groups.chunks(3).all(episode => episode[2] == episode[0])
}

// ## A crowd prompt on anything

fn points_for(texts: [AnswerText]) -> List<Int> { scoring.points_of(open_board(texts)) }

// The spelling that began each answer's group.
fn firsts_for(texts: [AnswerText]) -> List<Text> {
  open_board(texts).answers.map(answer => {
    :grouped(:write_in(first)) = answer.place else panic("there's no list")
    copy first
  })
}

test "a typo is forgiven wherever it falls in the alphabet, and whichever is commoner" {
  typo: AnswerText = each("Roope", "Roppe")
  expect points_for(["Rope", typo]) == [5, 5]
  expect points_for(["Tent", "Tent", "Tent", "Rope", "Rope", typo, typo]) == [2, 2, 2, 5, 5, 5, 5]
  expect firsts_for(["Books", "Books", "Book"]) == ["books", "books", "books"]
  expect points_for(["cake", "lake"]) == [0, 0]
}

test "of write-ins that are given equally often, the one that's near most others begins the group" {
  expect firsts_for(["parrot", "parot", "parrott", "parret"]).all(it => it == "parrot")
  expect points_for(["parrot", "parot", "parrott", "parret"]) == [5, 5, 5, 5]
  expect firsts_for(["Lantern", "Lanern", "Lanterm"]).all(it => it == "lantern")
}

test "a write-in joins the nearest group, but only by the spelling that began it" {
  books: [AnswerText] = ["Notebook", "Notebook", "Notebook", "Cookbook", "Cookbook", "Nookbook"]
  expect firsts_for(books)[5] == "cookbook" and points_for(books) == [5, 5, 5, 5, 5, 5]
  expect points_for(["Hammock", "Hammock", "Hammock", "Hamock", "Hamock", "Hamok"])
    == [5, 5, 5, 5, 5, 0]
}

test "a write-in that's equally near two groups joins the one that's given more" {
  texts: [AnswerText] = ["Butter", "Batter", "Batter", "Butler", "Butler"]
  expect firsts_for(texts + ["Batter"])[0] == "batter"
  expect points_for(texts + ["Batter"]) == [5, 5, 5, 2, 2, 5]
  expect firsts_for(texts + ["Butler"])[0] == "butler"
}

test "a different number in letters is no typo, though a misspelled one is" {
  expect firsts_for(["Season II", "Season III", "Season IV"])
    == ["seasonii", "seasoniii", "seasoniv"]
  expect points_for(["Season II", "Season III", "Season IV"]) == [0, 0, 0]
  expect points_for(["Season Five", "Season Fiv", "Season Nine"]) == [5, 5, 0]
  expect points_for(["Season Five", "Season Nine"]) == [0, 0]
}

test "answers that are spelled alike share a group, and so the number that any of them ends with" {
  expect firsts_for(["SeasonII", "Season III"]) == ["seasonii", "seasonii"]
  expect firsts_for(["SeasonII", "SeasonII", "Season II", "Season III"])
    == ["seasonii", "seasonii", "seasonii", "seasoniii"]

  parts = [Target("ii", Entry { name: "Storm Part II" })]
  typed = [
    Typed { player_id: "a", text: "Storm PartIII" },
    Typed { player_id: "b", text: "Storm Part III" },
  ]
  prompt = Prompt { id: 1, question: "Which?" }
  expect board_for(prompt, typed[..1], parts).answers[0].place == :grouped(:entry("ii"))
  expect board_for(prompt, typed, parts).answers
    .all(it => it.place == :grouped(:write_in("stormpartiii")))
}

test "a write-in with no number in letters is near those with any, and digits count as before" {
  expect firsts_for(["Season Five", "Season Fine", "Season Nine"]).all(it => it == "seasonfine")
  expect points_for(["Season 2", "Season II"]) == [0, 0]
  expect points_for(["Episode 1.12", "Episod 11.2"]) == [5, 5]
}

test "every season has its own group however it's counted, which forgives a typo in its words" {
  var texts = List<AnswerText>()
  for number in ways_to_count().flat_map(way => copy way) {
    for word in ["Season", "Seasno"] { texts.push(AnswerText.of("{word} {number}") else never) }
  }

  firsts = firsts_for(texts)
  for i, mine in firsts {
    for j, theirs in firsts {
      if i / 2 % 20 != j / 2 % 20 { expect mine != theirs }
    }
  }

  // Each way is by itself here, or "Season Six" could join "Season VI" and leave its typo behind.
  for one_way in texts.chunks(40) {
    expect firsts_for(one_way).chunks(2).all(pair => pair[0] == pair[1])
  }
}

test "a fraction is read as its digits" {
  expect points_for(["Platform 9¾", "Platform 9 3/4", "Platform 9½", "Platform 9"]) == [5, 5, 0, 0]
}

// ## Against a plain model

// These lie on both sides of five letters and of eight, where more is forgiven.
const stems: [Str] = ["abca", "abcab", "cbacbac", "cbacbaca", "abc1ab"]

// Answers that are often the same, or a typo or two apart.
fn drawn_write_ins(seed: u32) -> List<AnswerText> {
  var rng = random.new(seed), texts = List<AnswerText>()
  for _ in 0..=rng.below(10) {
    var text = Text(stems[rng.below(stems.size)])
    for _ in 0..rng.below(3) {
      at = rng.below(text.size)
      text = "{text[..at]}{["", "a", "b", "c", "2"][rng.below(5)]}{text[at + rng.below(2)..]}"
    }

    for _ in 0..=rng.below(4) / 2 { texts.push(AnswerText.of(text) else never) }
  }

  texts
}

// NOTES.md's rule for when two write-ins are near. It's the typos between them, if they are.
fn plain_typos(a: Str, b: Str) -> Int? {
  (longer, count) = (max(a.size, b.size), typos.distance_by_table(a, b))
  forgiven = if longer >= 8 { 2 } else { 1 }
  is_near = longer >= 5 and count <= forgiven and reading.numbers_in(a) == reading.numbers_in(b)
  if is_near { count } else { none }
}

fn near_to(text: Str, texts: [AnswerText]) -> List<AnswerText> {
  texts.filter(other => other != text and plain_typos(text, other) is not none)
}

// NOTES.md's rule for grouping them, with no shortcuts.
fn plain_firsts(texts: [AnswerText]) -> List<Text> {
  in_order =
    texts.sorted_by(it => (-texts.count(other => other == it), -near_to(it, texts).size, copy it))
  var firsts = List<Text>(), first_of = Map<Text, Text>()
  for text in in_order {
    if first_of.has(text) { continue }
    by_typos = [1, 2].flat_map(count => firsts.filter(it => plain_typos(text, it) == count))
    first_of[text] = by_typos.first() else text
    if by_typos.is_empty() { firsts.push(text) }
  }

  texts.map(text => first_of.get(text) else never)
}

test "write-ins are grouped as the plain rule groups them" (seeds: List<u32>) {
  for seed in seeds {
    texts = drawn_write_ins(seed)
    expect firsts_for(texts) == plain_firsts(texts)
  }
}

test "two write-ins that are near each other, and near no other, are grouped" (seeds: List<u32>) {
  for seed in seeds {
    texts = drawn_write_ins(seed)
    firsts = firsts_for(texts)
    for i, mine in texts {
      for j, theirs in texts {
        if Set.of(near_to(mine, texts)) == Set.of([theirs])
            and Set.of(near_to(theirs, texts)) == Set.of([mine]) {
          expect firsts[i] == firsts[j]
        }
      }
    }
  }
}
