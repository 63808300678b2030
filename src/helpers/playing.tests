// Writes, posts and answers a scene's rounds.
import calls { Edit, ExportCall, Seen }
import server/scenarios { TestClient }
import ../answers { Line }
import ../drafts
import ../round { AnswerText, Plan, Prompt }
import ../schedule
import ./clubs { entry_on }

// Prompt 1 is a crowd prompt, and prompt 2 is a lone one.
pub fn two_prompts(host: TestClient, accepted: [Str] = ["Mara Quill", "Pip Tolliver"]) -> Plan {
  ids = accepted.map(name => entry_on(host, :cast, name).id)
  Plan {
    title: "Week 1",
    prompts: [
      Prompt { id: 1, question: "Name the best sidekick" },
      Prompt { id: 2, question: "Name someone who steered", goal: :lone, accepted: ids },
    ],
  }
}

pub const on_anything = Prompt { id: 1, question: "What?", source: :anything }

// A lone prompt on anything.
pub fn cabin(own_lines: Str = "Spyglass | Telescope\nCompass\nLogbook | Log") -> Prompt {
  Prompt { id: 1, question: "What's in the cabin?", goal: :lone, source: :anything, own_lines }
}

// The call that posts a draft. It closes in an hour, unless a time is given.
pub fn posting(host: TestClient, id: Str, closes: Moment? = none) -> ExportCall<()> {
  seen = Seen.of(host.send(Server.drafts.plan_of(id)))
  Server.schedule.post(id, seen, closes else (Clock.now() + 1h))
}

// Writes and posts a round, and returns its id. With no plan, it's that of `two_prompts`.
pub fn open_round(host: TestClient, plan: Plan? = none, closes: Moment? = none) -> Text {
  id = host.send(Server.drafts.create(plan else two_prompts(host)))
  host.send(posting(host, id, closes))
  id
}

// The call that answers a round's prompts with these texts, in order, and leaves any others blank.
pub fn answering(player: TestClient, id: Str, texts: [AnswerText]) -> ExportCall<List<Line>> {
  saved = player.send(Server.answers.mine(id))
  lines = List.filled_by(saved.size, i => Line { ..saved[i], text: texts.get(i) else "" })
  Server.answers.save(id, Edit.of(saved, lines))
}

pub fn answer(player: TestClient, id: Str, texts: [AnswerText]) {
  _ = player.send(answering(player, id, texts))
}

pub fn saved_answers(player: TestClient, id: Str) -> List<Text> {
  player.send(Server.answers.mine(id)).map(line => Text(line.text))
}
