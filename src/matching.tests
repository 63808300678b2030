// Each character's id is the first word of their name.
pub fn small_cast() -> List<Target> {
  [
    Target("mara", Character { name: "Mara Quill", nicknames: ["Mara", "The Captain", "Quill"] }),
    Target("mira", Character { name: "Mira Quill", nicknames: ["Mira", "Quill"] }),
    Target("pip", Character { name: "Pip Tolliver", nicknames: ["Pip", "Pipp"] }),
    Target("barnacle", Character { name: "Barnacle" }),
  ]
}

fn named_by(answer: Str) -> List<Text> { closest(typos.spelling_of(answer), small_cast()) }

test "a name or a nickname is matched through a small typo" {
  expect named_by(each("Mara Quill", "captain", "the captian", "teh captain")) == ["mara"]
  expect named_by(each("barnicle", "Barnicel")) == ["barnacle"]
}

test "the nearer of two characters is matched" {
  expect named_by(each("Mira", "Mira Quil")) == ["mira"]
}

test "a typo halfway between two characters matches both, and so does a shared nickname" {
  expect named_by(each("Mora", "Mra Quill", "Quill", "quil")) == ["mara", "mira"]
}

test "being equally close to two of one character's names is no tie" {
  expect named_by("Pips") == ["pip"]
}

test "an answer that's too far from every name matches nobody" {
  expect named_by(each("Moro", "Pi", "Bornicel", "the lighthouse")).is_empty()
  expect closest("mara", []).is_empty()
}
