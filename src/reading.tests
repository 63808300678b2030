import random
import ./matching { closest_to_typed }
import ./helpers/fixtures { cast_of, named_by, places_for }

// ## Letters

expect spelling_of(each("Dr. Zoë Oke", " dr zoe-oke! ", "The DR ZOE OKE")) == "drzoeoke"
expect spelling_of("Theo") == "theo" and spelling_of("the") == "the"
expect spelling_of("Unit 7") != spelling_of("Unit 9")
expect spelling_of("❤️") != spelling_of("☀️")
expect spelling_of("Мара") == spelling_of("МАРА")

test "any space or punctuation sets a leading “the” apart" {
  gap = each(" ", "-", "\u{a0}", "\t", "_", ". ", "\u{3000}", "\u{200b}")
  expect spelling_of("the{gap}pip") == "pip" and spelling_of("{gap}“Thé{gap}Pip”") == "pip"
}

test "an emoji is an answer like any other, and so is a face made of punctuation" {
  expect spelling_of(each("the 🐱", "The🐱", "🐱!", " 🐱 ")) == "🐱"
  expect spelling_of("Pip 🐱") == "pip" and spelling_of("the !") == "the"
  expect spelling_of(":-)") != spelling_of(":-(")
  expect spelling_of("? ? ?") == spelling_of("???")
}

test "spacing out any answer leaves its letters as they were" (text: Text) {
  gap = each(" ", "\u{a0}", "\u{200b}")
  var spaced = ""
  for piece in unicode.graphemes(text) { spaced.add("{piece}{gap}") }
  expect letters_of(spaced) == letters_of(text)
}

test "every sign that stands for digits is read as those digits" {
  var signs = 0
  for code in 0..0x20000 {
    sign = Char.of(code) else continue
    if unicode.category(sign) is not :other_number { continue }
    plain = unicode.nfkd("{sign}")
    if not plain.chars.any(it => it.is_digit()) { continue }
    signs += 1
    expect spelling_of("Room 9{sign}") == spelling_of("Room 9 {plain}")
    expect spelling_of("The{sign}") == spelling_of("The {plain}")
    expect spelling_of("Room{sign}") != spelling_of("Room")
  }

  expect signs > 100
}

// ## A leading "the"

test "a leading “the” is ignored however it's joined on" {
  expect named_by(each("the pip", "the-pip", "ThePip", "thepip", "the\u{a0}pip", "ThePips"))
    == ["pip"]
  expect named_by("TheMora") == ["mara", "mira"]
}

test "a name that begins with those three letters keeps them" {
  cast = cast_of(["Theo", "Theron", "Ron", "Bo"])
  for (answer, name) in [
    ("Theo", "Theo"),
    ("Theoo", "Theo"),
    ("the Theo", "Theo"),
    ("Theron", "Theron"),
    ("the Ron", "Ron"),
    ("Ron", "Ron"),
    ("the Bo", "Bo"),
  ] {
    expect closest_to_typed(answer, cast) == [name]
  }
}

test "a typo that happens to spell “the” is forgiven like any other" {
  expect closest_to_typed("Thelby", cast_of(["Shelby"])) == ["Shelby"]
  expect closest_to_typed("Thessa", cast_of(["Tessa"])) == ["Tessa"]
  expect closest_to_typed("Thea", cast_of(["Rhea", "Shea"])) == ["Rhea", "Shea"]
}

test "a “the” that's typed as a word isn't taken for the start of someone's name" {
  cast = cast_of(["Theo", "Theresa", "Theron", "Ron", "Hector"])
  expect closest_to_typed(each("the dress", "the rest", "the Jo", "the actor"), cast).is_empty()
  expect closest_to_typed(each("the Rin", "the-ron"), cast) == ["Ron"]
}

test "a stray space after “the” doesn't spoil a name" {
  expect closest_to_typed("The resa", cast_of(["Theresa", "Rosa"])) == ["Theresa"]
}

test "a write-in's “the” is dropped even with no space, if someone gave the rest" {
  expect places_for(["TheSeagull", each("seagull", "the seagull")]) == ["+seagull", "+seagull"]
  expect places_for(["theater", "Theatre"]) == ["+theater", "+theater"]
  expect places_for(["the cake", "the lake"]) == ["+cake", "+lake"]
}

const plain_answers: [Str] = ["pip", "pi", "mora", "captain", "captn", "barnicel", "seagull"]
const gaps: [Str] = ["", " ", "-", "\u{a0}", "’", ". "]

test "case, spaces, punctuation and a leading “the” never change who is named" (seed: u32) {
  var rng = random.new(seed)
  for plain in plain_answers {
    var dressed = ""
    for letter in "{["", "the"][rng.below(2)]}{plain}".chars {
      dressed.add(gaps[rng.below(gaps.size)])
      dressed.push_char(if rng.below(2) == 0 { letter } else { unicode.upper_char(letter) })
    }

    expect named_by(dressed) == named_by(plain)
  }
}
