// One round. What it shows depends on its stage, and on who is looking.
import ../../src/account
import ../../src/answers
import ../../src/rounds
import ./answer_sheet { AnswerSheet }
import ./host_desk { HostDesk }
import ./layout { Shell }
import ./round_list { StageBadge, Timing }

view RoundScreen(id: Text) at "/rounds/{id}" in Shell {
  live overview = await Server.rounds.one(id)
  live lines = await Server.answers.mine(id)
  live is_host = await Server.account.is_host()

  <title>{@overview.plan.title}</title>
  <header>
    <hgroup>
      <h1>{@overview.plan.title}</h1>
      <p><Timing stage={@overview.stage}/></p>
    </hgroup>
    <StageBadge stage={@overview.stage}/>
  </header>
  if @is_host {
    <HostDesk overview={@overview}/>
  } else {
    <AnswerSheet overview={@overview} lines={@lines}/>
  }
}
