// Where a player answers an open round.
import editing { Draft }
import icons { Icon }
import router
import ../../src/answers { Line }
import ../../src/entries
import ../../src/lists { NamedSource }
import ../../src/rounds { Overview }
import ./goals { PromptCard, goal_hint }
import ./turnout { Turnout }

pub view AnswerSheet(overview: Overview, lines: List<Line>) {
  var draft = Draft.of(lines)
  live is_unsaved = @draft.value() != lines

  task guard_typing {
    run while @is_unsaved

    await router.ask_before_leaving("Leave without saving your answers?")
  }

  <div class="with-aside">
    <form
      edits={edit @draft}
      key={overview.id}
      on.submit={await Server.answers.save(overview.id, form)}
    >
      for i, prompt in overview.plan.prompts {
        <PromptCard position={i} goal={prompt.goal} source={overview.sources[i]}>
          <label>
            <span class="question">{prompt.question}</span>
            <input
              aria-label={prompt.question}
              value={edit @draft[i].text}
              placeholder="Your answer"
              autocomplete="off"
              spellcheck="false"
            />
            <small>{goal_hint(prompt.goal)}</small>
          </label>
        </PromptCard>
      }
      <div class="save-bar">
        <SaveStatus lines={lines} is_unsaved={@is_unsaved}/>
        <button class="primary">"Save answers"</button>
      </div>
    </form>
    <aside class="stack">
      <div class="card stack">
        <h2 class="row"><Icon name={icons.eye_off}/>"No spoilers"</h2>
        <p class="muted">
          "Nobody sees your answers until closing, not even the host. You can change them until then. Nicknames count, and small typos are forgiven."
        </p>
        for i, named in overview.sources if overview.sources.find(named) == i {
          if named.source is not :anything { <CheatSheet named={named}/> }
        }
      </div>
      <Turnout players={overview.players}/>
    </aside>
  </div>
}

view SaveStatus(lines: [Line], is_unsaved: Bool) {
  live answered = lines.count(line => not line.text.is_empty())

  <p role="status">
    if is_unsaved {
      <span class="status warning">"Not saved yet"</span>
    } else if @answered == 0 {
      <span class="status">"No answers yet"</span>
    } else {
      <span class="status success">"{@answered} of {lines.size} saved"</span>
    }
  </p>
}

// One of the round's lists, for a player who has forgotten a name and doesn't want to leave their
// answers.
view CheatSheet(named: NamedSource) {
  live on_list = Server.entries.on_list(named.source)

  <details>
    <summary>
      if named.source is :cast { "Who's who" } else { {named.name} }
    </summary>
    <ul class="list cheat-sheet">
      for listed in @on_list else [] key listed.entry.id {
        names = listed.entry.names
        <li><div><strong>{names.name}</strong><small>{names.nicknames.join(", ")}</small></div></li>
      }
    </ul>
  </details>
}
