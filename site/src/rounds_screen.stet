// Every round that this person may see.
import icons { Icon }
import ../../src/account
import ../../src/rounds
import ./layout { Shell }
import ./round_list { RoundList }

view RoundsScreen() at "/rounds" in Shell {
  live summaries = await Server.rounds.list()
  live is_host = await Server.account.is_host()

  <title>"Rounds"</title>
  <header>
    <h1>"Rounds"</h1>
    if @is_host {
      <a class="button primary" href="/rounds/new"><Icon name={icons.plus}/>"New round"</a>
    }
  </header>
  if @summaries.is_empty() {
    <p class="empty">"No round has been posted yet."</p>
  } else {
    <div class="card"><RoundList summaries={@summaries}/></div>
  }
}
