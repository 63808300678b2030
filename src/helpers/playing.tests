// Writes, posts and answers a scene's rounds.
import calls { Edit, ExportCall, Seen }
import server/scenarios { TestClient }
import ../answers { Line }
import ../drafts
import ../round { AnswerText, Plan, Prompt, Title }
import ../schedule
import ./clubs { member_named }

// Prompt 1 is a crowd prompt, and prompt 2 is a lone one.
pub fn two_prompts(host: TestClient, accepted: [Str] = ["Mara Quill", "Pip Tolliver"]) -> Plan {
  ids = accepted.map(name => member_named(host, name).id)
  Plan {
    title: "Week 1",
    prompts: [
      Prompt { id: 1, question: "Name the best sidekick" },
      Prompt { id: 2, question: "Name someone who steered", goal: :lone, accepted: ids },
    ],
  }
}

pub fn cabin(own_lines: Str = "Spyglass | Telescope\nCompass\nLogbook | Log") -> Prompt {
  Prompt { id: 1, question: "What's in the cabin?", goal: :lone, source: :anything, own_lines }
}

// The call that posts a draft, to close after `open_for`.
pub fn posting(host: TestClient, id: Str, open_for: Duration = 1h) -> ExportCall<()> {
  Server.schedule.post(id, Seen.of(host.send(Server.drafts.plan_of(id))), Clock.now() + open_for)
}

// Posts the round from `two_prompts`, and returns its id.
pub fn open_round(host: TestClient, title: Title = "Week 1", open_for: Duration = 1h) -> Text {
  id = host.send(Server.drafts.create(Plan { ..two_prompts(host), title }))
  host.send(posting(host, id, open_for))
  id
}

// The call that gives a player's answers to the round from `open_round`.
pub fn answering(
  player: TestClient,
  id: Str,
  crowd: AnswerText,
  lone: AnswerText = "",
) -> ExportCall<List<Line>> {
  lines: List<Line> = [Line { prompt_id: 1, text: crowd }, Line { prompt_id: 2, text: lone }]
  Server.answers.save(id, Edit.of(player.send(Server.answers.mine(id)), lines))
}

pub fn answer(player: TestClient, id: Str, crowd: AnswerText, lone: AnswerText = "") {
  _ = player.send(answering(player, id, crowd, lone))
}

pub fn saved_answers(player: TestClient, id: Str) -> List<Text> {
  player.send(Server.answers.mine(id)).map(line => Text(line.text))
}
