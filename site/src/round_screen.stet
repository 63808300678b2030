// One round. What it shows depends on its stage, and on who is looking.
import ../../src/account
import ../../src/answers
import ../../src/results
import ../../src/rounds
import ../../src/rulings
import ./answer_sheet { AnswerSheet }
import ./host_desk { HostDesk }
import ./layout { Shell }
import ./round_list { StageBadge, Timing }
import ./round_results { RoundResults }

view RoundScreen(id: Text) at "/rounds/{id}" in Shell {
  live overview = await Server.rounds.one(id)
  live lines = await Server.answers.mine(id)
  live outcome = await Server.results.of_round(id)
  live log = await Server.rulings.of_round(id)
  live my_id = await Server.account.my_id()
  live is_host = await Server.account.is_host()

  <title>{@overview.plan.title}</title>
  <header>
    <hgroup>
      <h1>{@overview.plan.title}</h1>
      <p><Timing stage={@overview.stage}/></p>
    </hgroup>
    <StageBadge stage={@overview.stage}/>
  </header>
  if @outcome is some(shown) {
    <RoundResults round_id={id} shown={shown} log={@log} my_id={@my_id} may_rule={@is_host}/>
  } else if @is_host {
    <HostDesk overview={@overview}/>
  } else {
    <AnswerSheet overview={@overview} lines={@lines}/>
  }
}
