// The first screen: what there is to play or to rule on, and who is winning.
import icons { Icon }
import router
import ../../src/account
import ../../src/entries
import ../../src/leaderboard { PlayerLine }
import ../../src/round { Goal }
import ../../src/rounds { Summary }
import ../../src/sample
import ./goals { GoalBadge, goal_hint }
import ./layout { Shell }
import ./round_list { RoundList, Timing }
import ./round_results { WaitingNotice }
import ./standings_list { StandingsList }

view HomeScreen() at "/" in Shell {
  live summaries = await Server.rounds.list()
  live board = await Server.leaderboard.over(:all_time)
  live my_id = await Server.account.my_id()
  live is_host = await Server.account.is_host()
  live open = @summaries.filter(it => it.stage is :open(_))
  live closed = @summaries.filter(it => it.stage is :closed(_))

  <h1 class="sr-only">"This week"</h1>
  for summary in @open { <OpenRound summary={summary} is_host={@is_host}/> }
  if @open.is_empty() { <OffAir is_host={@is_host}/> }
  for summary in @closed if @is_host {
    <WaitingNotice waiting={summary.waiting}>
      <a href="/rounds/{summary.id}">"Rule on {summary.title}"</a>
    </WaitingNotice>
  }
  <div class="with-aside">
    <div class="stack">
      if @is_host and @summaries.is_empty() { <FirstSteps/> }
      <Shelf title="Drafts" summaries={@summaries.filter(it => it.stage is :draft)}/>
      <Shelf title="Previously on…" summaries={@closed[..min(4, @closed.size)]}/>
      <HowToPlay/>
    </div>
    <Leaders lines={@board.lines} my_id={@my_id}/>
  </div>
}

view OpenRound(summary: Summary, is_host: Bool) {
  <div class="marquee banner dark">
    <div>
      <p class="on-air">"On air"</p>
      <h2 class="show-title">{summary.title}</h2>
      <p><Timing stage={summary.stage}/></p>
      <p class="progress">
        "{summary.player_count.with_noun("fan has", "fans have")} answered."
        if not is_host {
          " You've answered {summary.answered} of {summary.prompt_count}."
        }
      </p>
    </div>
    <a class="button gold" href="/rounds/{summary.id}">
      if is_host {
        "Manage round"
      } else if summary.answered == 0 {
        "Play now"
      } else {
        "Review answers"
      }
      <Icon name={icons.arrow_right}/>
    </a>
  </div>
}

view OffAir(is_host: Bool) {
  <div class="marquee banner dark">
    <div>
      <h2 class="show-title">"Stay tuned"</h2>
      <p>"No round is open right now."</p>
    </div>
    if is_host {
      <a class="button gold" href="/rounds/new">"Write a round"</a>
    }
  </div>
}

view FirstSteps() {
  live on_list = Server.entries.on_list(:cast)

  if @on_list?.is_empty() != true { return }
  <div class="card stack">
    <h2>"Start with the cast"</h2>
    <p>
      "List your series' characters and their nicknames, so that answers can be matched to them."
    </p>
    <div class="row">
      <a class="button" href="/cast">"Add characters"</a>
      <button
        on.click={
          id = await Server.sample.load()
          router.push("/rounds/{id}")
        }
      >
        "Try a sample series"
      </button>
    </div>
  </div>
}

view Shelf(title: Str, summaries: [Summary]) {
  if summaries.is_empty() { return }
  <div class="card stack"><h2>{title}</h2><RoundList summaries={summaries}/></div>
}

// The top five, and this person wherever they are.
view Leaders(lines: [PlayerLine], my_id: Str) {
  live everyone = lines.map(it => copy it.standing)
  live cut = min(5, @everyone.size)

  <aside class="card stack">
    <h2>"Top fans"</h2>
    if lines.is_empty() {
      <p class="muted">"The top spot is still free."</p>
    } else {
      <StandingsList
        standings={@everyone[..@cut] + @everyone[@cut..].filter(it => it.player_id == my_id)}
        my_id={my_id}
      />
      <a href="/leaderboard">"See the whole leaderboard"</a>
    }
  </aside>
}

view HowToPlay() {
  <div class="card stack">
    <h2>"How to play"</h2>
    <p>
      "Type a secret answer to each prompt. At closing they're all revealed, grouped and scored."
    </p>
    <div class="goals">
      for goal in Goal.all {
        <div><GoalBadge goal={goal}/><p class="muted">{goal_hint(goal)}</p></div>
      }
    </div>
  </div>
}
