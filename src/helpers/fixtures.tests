// Lists, boards and numbers for the tests that need no server.
import ../board { Answer, Board, Place }
import ../entry { Entry, EntryName }
import ../grouping { Typed, board_for }
import ../matching { Target, closest_to_typed }
import ../round { AnswerText, Goal, Prompt }
import ./playing { on_anything }

// Each character's id is the first word of their name.
pub fn small_cast() -> List<Target> {
  [
    Target("mara", Entry { name: "Mara Quill", nicknames: ["Mara", "The Captain", "Quill"] }),
    Target("mira", Entry { name: "Mira Quill", nicknames: ["Mira", "Quill"] }),
    Target("pip", Entry { name: "Pip Tolliver", nicknames: ["Pip", "Pipp"] }),
    Target("barnacle", Entry { name: "Barnacle" }),
  ]
}

// Each character's id is their name.
pub fn cast_of(names: [EntryName]) -> List<Target> {
  names.map(name => Target(name, Entry { name }))
}

// The ids of those in `small_cast` whom this answer is closest to.
pub fn named_by(answer: Str) -> List<Text> { closest_to_typed(answer, small_cast()) }

// Says where each answer goes in `small_cast`: to a character's id, a +write-in, or a ruling
// between ids.
pub fn places_for(texts: [AnswerText]) -> List<Text> {
  typed = texts.map(text => Typed { player_id: "someone", text })
  board_for(Prompt { id: 1, question: "Who?" }, typed, small_cast()).answers
    .map(answer => match answer.place {
      :grouped(:entry(id)) => copy id
      :grouped(:write_in(id)) => "+{id}"
      :waiting(ids) => ids.join(" or ")
    })
}

// The numbers from 1 to 20, in each way that an answer may end with one.
pub fn ways_to_count() -> List<List<Text>> {
  [
    "1 2 3 4 5 6 7 8 9 10 11 12 13 14 15 16 17 18 19 20",
    "I II III IV V VI VII VIII IX X XI XII XIII XIV XV XVI XVII XVIII XIX XX",
    "one two three four five six seven eight nine ten eleven twelve thirteen fourteen fifteen "
      + "sixteen seventeen eighteen nineteen twenty",
  ].map(line => line.words().list().map(word => Text(word)))
}

pub fn open_board(texts: [AnswerText]) -> Board {
  typed = List.filled_by(texts.size, i => Typed { player_id: "fan{i}", text: texts[i] })
  board_for(on_anything, typed, [])
}

// Each word is one player's answer, and "?" waits for a ruling. Only "a" and "b" are accepted.
pub fn board_of(goal: Goal, words: Str) -> Board {
  var answers = List<Answer>()
  for word in words.words() {
    place: Place = if word == "?" { :waiting(["a", "b"]) } else { :grouped(:entry(word)) }
    text = AnswerText.of(word) else panic("that's too long")
    answers.push(Answer { player_id: "p{answers.size + 1}", text, spelling: word, place })
  }

  Board { question: "Who?", goal, accepted: [:entry("a"), :entry("b")], answers }
}
