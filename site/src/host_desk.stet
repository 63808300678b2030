// What a host sees of a round before it closes.
import calls
import editing { Draft }
import locale
import router
import time
import widgets/dialog
import widgets/toasts
import ../../src/closing
import ../../src/drafts
import ../../src/rounds { Overview }
import ../../src/schedule
import ./goals { PromptCard }
import ./layout { Field }
import ./turnout { Turnout }

pub view HostDesk(overview: Overview) {
  <div class="with-aside">
    <div class="stack">
      for i, prompt in overview.plan.prompts {
        <PromptCard position={i} goal={prompt.goal} source={overview.sources[i]}>
          <h2 class="question">{prompt.question}</h2>
          if prompt.goal is :lone {
            names = prompt.accepted.filter_map(id => overview.accepted_names.get(id))
            <p class="muted">
              if names.is_empty() {
                "No answer is accepted yet."
              } else {
                "Accepted: {locale.list(names)}"
              }
            </p>
          }
        </PromptCard>
      }
    </div>
    <aside class="stack">
      if overview.stage is :draft { <DraftControls overview={overview}/> }
      if overview.stage is :open(closes) { <OpenControls overview={overview} closes={closes}/> }
    </aside>
  </div>
}

// Eight in the evening a week from today, by the host's clock.
fn usual_closing() -> Moment? {
  day = try locale.local_date(Clock.now())?.plus_days(7)
  locale.moment_at(day, time.TimeOfDay { hour: 20, minute: 0, second: 0, ms: 0 })
}

view DraftControls(overview: Overview) {
  live decision = calls.deciding_on(overview.plan)
  var suggested = usual_closing()

  action delete() {
    skip if running

    if await dialog.confirm("Delete this draft?", accept: "Delete", is_destructive: true) {
      await Server.drafts.delete(overview.id, @decision.seen)
      router.replace("/rounds")
    }
  }

  <form class="card" on.submit={await Server.schedule.post(overview.id, @decision.seen, form)}>
    <h2>"Ready to post?"</h2>
    <p class="muted">"Once it's posted, players can answer and the prompts are fixed."</p>
    <Field label="Closing time" name="closes" type="datetime-local" value={@suggested} required/>
    <button class="primary">"Post round"</button>
  </form>
  <div class="row">
    <a class="button" href="/rounds/{overview.id}/edit">"Edit draft"</a>
    <button class="ghost" on.click={delete()}>"Delete draft"</button>
  </div>
}

view OpenControls(overview: Overview, closes: Moment) {
  var draft = Draft.of(closes)

  action close_now() {
    skip if running

    detail = "Everyone's answers will be revealed and scored. A round can't be reopened."
    if await dialog.confirm("Close this round now?", detail, accept: "Close and reveal") {
      await Server.closing.close_now(overview.id)
    }
  }

  action take_back() {
    skip if running

    draft_id = await Server.schedule.take_back(overview.id)
    router.replace("/rounds/{draft_id}")
  }

  <Turnout players={overview.players}/>
  <form
    class="card"
    edits={edit @draft}
    key={overview.id}
    on.submit={
      await Server.schedule.move_closing(overview.id, form)
      toasts.show("The closing time is saved.", kind: :success)
    }
  >
    <Field label="Closing time" type="datetime-local" value={edit @draft} required/>
    <button>"Save time"</button>
  </form>
  <div class="row">
    <button on.click={close_now()}>"Close now"</button>
    if overview.players.is_empty() {
      <button class="ghost" on.click={take_back()}>"Take back to edit"</button>
    }
  </div>
}
