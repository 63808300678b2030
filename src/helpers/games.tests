// Rounds that have been answered, with their results and a host's rulings on them.
import calls { ExportCall, Seen }
import server/scenarios { TestClient }
import ../account { joined }
import ../board { Group }
import ../closing
import ../results { GroupResult, Results, Spelled }
import ../round { AnswerText, Plan, Prompt, Prompts }
import ../rulings
import ./clubs { entry_on, host_with_cast }
import ./playing { answer, open_round }

pub data Game { host: TestClient, ann: TestClient, id: Text }

// An open round that five players have answered. Worked out by hand, it scores like this:
// - The crowd prompt has two for Pip and two for Mara, who all score 5. Ed's "Mora" waits.
// - On the lone prompt only Ann scores 5. Bo and Cy share Pip, Di's Barnacle isn't accepted, and
//   Ed's "Skipper" is a write-in.
pub fn answered_game() -> Game {
  (host, ann) = (host_with_cast(), joined("ann"))
  id = open_round(host)
  answer(ann, id, ["Pip", "the captian"])
  answer(joined("bo"), id, ["pip toliver", "Pip"])
  answer(joined("cy"), id, ["Mara", "Pip"])
  answer(joined("di"), id, ["Captain", "Barnacle"])
  answer(joined("ed"), id, ["Mora", "Skipper"])
  Game { host, ann, id }
}

pub const first_standings = "1 ann 10, 2 bo 5, 2 cy 5, 2 di 5, 5 ed 0"

pub fn closed_game() -> Game {
  game = answered_game()
  game.close_now()
  game
}

// A prompt, and what each player types for it, in order.
pub data Asked { prompt: Prompt, texts: List<AnswerText> }

// They're called ann, fan1, fan2 and so on.
pub fn new_players(count: Size) -> List<TestClient> {
  List.filled_by(count, i => joined(if i == 0 { "ann" } else { "fan{i}" }))
}

// Posts a round of these prompts, and has the players answer it.
pub fn game_among(host: TestClient, players: [TestClient], asked: [Asked]) -> Game {
  numbered = List.filled_by(asked.size, i => Prompt { ..asked[i].prompt, id: i + 1 })
  prompts = Prompts.of(numbered) else panic("that's too many prompts")
  id = open_round(host, Plan { title: "Shore leave", prompts })
  for i, player in players { answer(player, id, asked.map(it => it.texts.get(i) else "")) }
  Game { host, ann: players[0], id }
}

// An open round of just this prompt, which a new player has answered with each text.
pub fn game_of(host: TestClient, prompt: Prompt, texts: [AnswerText]) -> Game {
  game_among(host, new_players(texts.size), [Asked { prompt, texts }])
}

pub fn closed_game_of(host: TestClient, prompt: Prompt, texts: [AnswerText]) -> Game {
  game = game_of(host, prompt, texts)
  game.close_now()
  game
}

pub fn Game.close_now(self) { @host.send(Server.closing.close_now(@id)) }

// ## Results

pub fn Game.results(self) -> Results {
  @ann.send(Server.results.of_round(@id)) else panic("it hasn't closed")
}

pub fn Game.has_closed(self) -> Bool { @ann.send(Server.results.of_round(@id)) is not none }

// One prompt's groups and then its ties, each with what was typed. A + marks a write-in.
pub fn Game.groups(self, position: Int = 0) -> List<Text> {
  shown = copy @results().boards[position]
  groups = shown.groups.map(it => {
    mark = if it.group is :write_in(_) { "+" } else { "" }
    Text(
      "{it.size} {mark}{it.name} for {it.points}: {it.answers.map(one => copy one.spelling).join(" ")}"
    )
  })

  groups + shown.ties.map(it => {
    Text(
      "{it.answer.players.size} {it.between.map(one => copy one.name).join(" or ")}: {it.answer.spelling}"
    )
  })
}

pub fn Game.standings(self) -> Text {
  @results().standings.map(row => "{row.rank} {row.name} {row.points}").join(", ")
}

pub fn answer_in(game: Game, position: Int, text: Str) -> Spelled {
  shown = copy game.results().boards[position]
  answers = shown.groups.flat_map(it => copy it.answers) + shown.ties.map(it => copy it.answer)
  answers.first_where(it => it.text == text) else panic("nobody typed that")
}

pub fn group_in(game: Game, position: Int, name: Str) -> GroupResult {
  game.results().boards[position].groups.first_where(it => it.name == name)
    else panic("no such group")
}

// ## Rulings

pub fn moving(game: Game, position: Int, text: Str, to: Group?) -> ExportCall<()> {
  Server.rulings.regroup(game.id, position, Seen.of(answer_in(game, position, text)), to)
}

// The call that counts an answer as the character who has this name.
pub fn counting_as(game: Game, position: Int, text: Str, name: Str) -> ExportCall<()> {
  moving(game, position, text, :entry(entry_on(game.host, :cast, name).id))
}

pub fn accepting(game: Game, position: Int, name: Str, is_accepted: Bool) -> ExportCall<()> {
  Server.rulings.set_accepted(
    game.id,
    position,
    Seen.of(group_in(game, position, name)),
    is_accepted,
  )
}
