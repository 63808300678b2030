import ./entry { EntryName }
import ./helpers/fixtures { cast_of, named_by, small_cast, ways_to_count }

test "a name or a nickname is matched through a small typo" {
  expect named_by(each("Mara Quill", "captain", "the captian", "teh captain")) == ["mara"]
  expect named_by(each("barnicle", "Barnicel")) == ["barnacle"]
}

test "the nearer of two characters is matched" {
  expect named_by(each("Mira", "Mira Quil")) == ["mira"]
}

test "a typo halfway between two characters matches both, and so does a shared nickname" {
  expect named_by(each("Mora", "Mra Quill", "Quill", "quil")) == ["mara", "mira"]
}

test "being equally close to two of one character's names is no tie" {
  expect named_by("Pips") == ["pip"]
}

test "an answer that's too far from every name matches nobody" {
  expect named_by(each("Moro", "Pi", "Bornicel", "the lighthouse")).is_empty()
  expect closest(Reading { spelling: "mara" }, []).is_empty()
}

test "a different number is never a typo, if the answer and the name both have numbers" {
  cast = small_cast() + cast_of(["Guard 1", "Episode 1", "Episode 2", "Episode 12", "S1E12"])
  for answer in ["Guard 2", "TheGuard 2", "Guard 11", "Episode 3", "Episode 21", "S11E2"] {
    expect closest_to_typed(answer, cast).is_empty()
  }

  expect closest_to_typed(each("Gaurd 1", "Guard", "TheGuard 1"), cast) == ["Guard 1"]
  expect closest_to_typed("Episod 2", cast) == ["Episode 2"]
  expect closest_to_typed("Episode", cast) == ["Episode 1", "Episode 2"]
  expect closest_to_typed("Pip1", cast) == ["pip"]
}

test "only a whole last word is read as a number, and it never spoils a name that's spelled right" {
  parts = cast_of(["The Storm, Part I", "The Storm, Part II", "Henry V Returns", "Part XX"])
  for answer in [
    "Storm Part 02", "Storm Part I I", "Storm PartIII", "Storm Part Ⅱ", "Storm Part²",
  ] {
    expect closest_to_typed(answer, parts) == ["The Storm, Part II"]
  }

  for answer in [
    "Storm Part Ⅲ",
    "TheStorm Part III 🎉",
    "Storm Part 1/2",
    "Storm Part 0",
    "Storm Part₃",
  ] {
    expect closest_to_typed(answer, parts).is_empty()
  }

  expect closest_to_typed("Storm Part", parts) == ["The Storm, Part I"]
  expect closest_to_typed("Henry VI Returns", parts) == ["Henry V Returns"]
  expect closest_to_typed("Part XXI", parts) == ["Part XX"]
}

test "an entry's names that are spelled alike end with the number that any of them does" {
  run_in = Entry { name: "Storm PartII" }
  expect closest_to_typed("Storm Part III", [Target("ii", run_in)]) == ["ii"]
  set_apart = Entry { ..run_in, nicknames: ["Storm Part II"] }
  expect closest_to_typed("Storm Part III", [Target("ii", set_apart)]).is_empty()
}

test "an answer that ends in a number counts just as a name that's near and has that number" {
  (typed, named) = (ways_to_count()[each(0..3)], ways_to_count()[each(0..3)])
  (before, after) = each(("Part ", ""), ("The Storm, part-", "!"))
  for i, number in typed {
    for j, other in named {
      (answer, name) = ("{before}{number}{after}", "{before}{other}")
      (spelling, listed) = (reading.spelling_of(answer), reading.spelling_of(name))
      is_near = typos.distance_by_table(spelling, listed) <= typos.forgiven_in(spelling)
      matches = closest_to_typed(answer, cast_of([EntryName.of(name) else never]))
      expect matches.size == if i == j and is_near { 1 } else { 0 }
    }
  }
}
