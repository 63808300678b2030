// A closed round: who won, and how every prompt went.
import icons { Icon }
import locale
import ../../src/results { Results }
import ../../src/rulings { ShownRuling }
import ../../src/standings { Standing }
import ./board_card { BoardCard }
import ./ruling_controls { Bench }
import ./ruling_log { RulingLog }
import ./standings_list { StandingsList, ordinal }

pub view RoundResults(
  round_id: Str,
  shown: Results,
  log: [ShownRuling],
  my_id: Str,
  may_rule: Bool,
) {
  <Headline standings={shown.standings} is_final={shown.waiting == 0} my_id={my_id}/>
  <WaitingNotice waiting={shown.waiting}>
    if may_rule and shown.boards.find_where(it => not it.ties.is_empty()) is some(i) {
      <a href="#prompt-{i + 1}">"Go to prompt {i + 1}"</a>
    }
  </WaitingNotice>
  <div class="with-aside">
    <div class="stack">
      for i, board in shown.boards key i {
        bench = if may_rule { some(Bench { round_id, position: i }) } else { none }
        <BoardCard board={board} position={i} my_id={my_id} bench={bench}/>
      }
    </div>
    <aside class="stack">
      if not shown.standings.is_empty() {
        <div class="card stack">
          <h2>"Round scores"</h2>
          <StandingsList standings={shown.standings} my_id={my_id}/>
        </div>
      }
      if not log.is_empty() { <RulingLog log={log}/> }
    </aside>
  </div>
}

pub view WaitingNotice(waiting: Int, children: view()) {
  if waiting > 0 {
    <div class="alert warning" role="status">
      <Icon name={icons.gavel}/>
      <p>
        "{waiting.with_noun("answer is", "answers are")} waiting for the host's ruling, so scores may change. "
        children()
      </p>
    </div>
  }
}

view Headline(standings: [Standing], is_final: Bool, my_id: Str) {
  live winners = standings.filter(row => row.rank == 1 and row.points > 0).map(row => copy row.name)

  <div class="marquee banner dark">
    <Icon name={icons.trophy}/>
    <div>
      <h2>
        match @winners {
          [] => "Nobody has scored"
          [name] => if is_final { "{name} wins the round" } else { "{name} is in the lead" }
          [_, _] | [_, _, _] => "{locale.list(@winners)} tie for first"
          else => "{@winners.size} fans tie for first"
        }
      </h2>
      if standings.first_where(row => row.player_id == my_id) is some(mine) {
        <p>
          "You scored {mine.points} points, which puts you {ordinal(mine.rank)} of {standings.size}."
        </p>
      }
    </div>
  </div>
}
