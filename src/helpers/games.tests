// Rounds that have been answered, with their results and a host's rulings on them.
import calls { Edit, ExportCall, Seen }
import server/scenarios { TestClient }
import ../account { joined }
import ../answers
import ../board { Group }
import ../closing
import ../drafts
import ../results { GroupResult, Results, Spelled }
import ../round { AnswerText, Plan, Prompt }
import ../rulings
import ./clubs { host_with_cast, member_named }
import ./playing { answer, open_round, posting }

pub data Game { host: TestClient, ann: TestClient, id: Text }

// An open round that five players have answered. Worked out by hand, it scores like this:
// - The crowd prompt has two for Pip and two for Mara, who all score 5. Ed's "Mora" waits.
// - On the lone prompt only Ann scores 5. Bo and Cy share Pip, Di's Barnacle isn't accepted, and
//   Ed's "Skipper" is a write-in.
pub fn answered_game() -> Game {
  (host, ann) = (host_with_cast(), joined("ann"))
  id = open_round(host)
  answer(ann, id, "Pip", "the captian")
  answer(joined("bo"), id, "pip toliver", "Pip")
  answer(joined("cy"), id, "Mara", "Pip")
  answer(joined("di"), id, "Captain", "Barnacle")
  answer(joined("ed"), id, "Mora", "Skipper")
  Game { host, ann, id }
}

pub const first_standings = "1 ann 10, 2 bo 5, 2 cy 5, 2 di 5, 5 ed 0"

pub fn closed_game() -> Game {
  game = answered_game()
  game.host.send(Server.closing.close_now(game.id))
  game
}

// Posts a round of just this prompt, which a new player answers with each text. They're called ann,
// fan1, fan2 and so on.
pub fn game_of(host: TestClient, prompt: Prompt, texts: [AnswerText]) -> Game {
  id = host.send(Server.drafts.create(Plan { title: "Shore leave", prompts: [prompt] }))
  host.send(posting(host, id))
  game = Game { host, ann: joined("ann"), id }
  for i, text in texts {
    player = if i == 0 { copy game.ann } else { joined("fan{i}") }
    lines: List<answers.Line> = [answers.Line { prompt_id: prompt.id, text }]
    _ = player.send(Server.answers.save(id, Edit.of(player.send(Server.answers.mine(id)), lines)))
  }

  game
}

pub fn Game.close_now(self) { @host.send(Server.closing.close_now(@id)) }

// ## Results

pub fn Game.results(self) -> Results {
  @ann.send(Server.results.of_round(@id)) else panic("it hasn't closed")
}

pub fn Game.has_closed(self) -> Bool { @ann.send(Server.results.of_round(@id)) is not none }

// The first prompt's groups and then its ties, each with what was typed. A + marks a write-in.
pub fn Game.groups(self) -> List<Text> {
  shown = copy @results().boards[0]
  groups = shown.groups.map(it => {
    mark = if it.group is :write_in(_) { "+" } else { "" }
    Text(
      "{it.size} {mark}{it.name} for {it.points}: {it.answers.map(one => copy one.spelling).join(" ")}"
    )
  })

  groups + shown.ties.map(it => {
    Text(
      "{it.answer.players.size} {it.between.map(one => copy one.name).join(" or ")}: {it.answer.spelling}"
    )
  })
}

pub fn Game.standings(self) -> Text {
  @results().standings.map(row => "{row.rank} {row.name} {row.points}").join(", ")
}

pub fn answer_in(game: Game, position: Int, text: Str) -> Spelled {
  shown = copy game.results().boards[position]
  answers = shown.groups.flat_map(it => copy it.answers) + shown.ties.map(it => copy it.answer)
  answers.first_where(it => it.text == text) else panic("nobody typed that")
}

pub fn group_in(game: Game, position: Int, name: Str) -> GroupResult {
  game.results().boards[position].groups.first_where(it => it.name == name)
    else panic("no such group")
}

// ## Rulings

pub fn moving(game: Game, position: Int, text: Str, to: Group?) -> ExportCall<()> {
  Server.rulings.regroup(game.id, position, Seen.of(answer_in(game, position, text)), to)
}

// The call that counts an answer as the character who has this name.
pub fn counting_as(game: Game, position: Int, text: Str, name: Str) -> ExportCall<()> {
  moving(game, position, text, :entry(member_named(game.host, name).id))
}

pub fn accepting(game: Game, position: Int, name: Str, is_accepted: Bool) -> ExportCall<()> {
  Server.rulings.set_accepted(
    game.id,
    position,
    Seen.of(group_in(game, position, name)),
    is_accepted,
  )
}
