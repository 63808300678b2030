// Everyone's points, added up over the closed rounds.
import avatar { Avatar }
import locale
import extra/data_table
import widgets/tabs
import ../../src/account
import ../../src/leaderboard { PlayerLine, Span }
import ../../src/standings { Standing }
import ./layout { Shell }
import ./round_results { WaitingNotice }
import ./standings_list { PlayerName, ordinal }

view LeaderboardScreen(edit span: Span = :all_time) at "/leaderboard" in Shell {
  live board = await Server.leaderboard.over(@span)
  live my_id = await Server.account.my_id()

  <title>"Leaderboard"</title>
  <header>
    <hgroup>
      <h1>"Leaderboard"</h1>
      <p>"Points from {@board.round_count.with_noun("round", "rounds")}"</p>
    </hgroup>
    <tabs.Tabs
      id="span"
      aria-label="Rounds counted"
      items={Span.all}
      selected={@span}
      on.select={@span = value}
    >
      view label(choice) {
        if choice is :all_time { "All time" } else { "Last 4 rounds" }
      }
    </tabs.Tabs>
  </header>
  <tabs.Panel id="span" class="stack">
    <WaitingNotice waiting={@board.waiting}/>
    if @board.lines.is_empty() {
      <p class="empty">"Scores will appear here when a round closes."</p>
    } else {
      <Podium lines={@board.lines}/>
      <div class="card stack player-lines"><LineTable lines={@board.lines} my_id={@my_id}/></div>
    }
  </tabs.Panel>
}

view Podium(lines: [PlayerLine]) {
  live scorers = lines.map(it => copy it.standing).filter(it => it.points > 0)

  if @scorers.is_empty() { return }
  <ol class="podium marquee">
    for rank in 1..=3 { <Step sharers={@scorers.filter(it => it.rank == rank)}/> }
  </ol>
}

// Players who tie share a step, and a rank that's skipped has none.
view Step(sharers: [Standing]) {
  first = sharers.first() else return

  <li class="rank-{first.rank}">
    <div class="faces">
      for standing in sharers[..min(3, sharers.size)] { <Avatar name={standing.name}/> }
    </div>
    <strong>
      if sharers.size > 3 {
        "{sharers.size} fans"
      } else {
        {locale.list(sharers.map(it => copy it.name))}
      }
    </strong>
    <p class="step"><b>{ordinal(first.rank)}</b><span>"{first.points} points"</span></p>
  </li>
}

view LineTable(lines: List<PlayerLine>, my_id: Str) {
  live columns = [
    data_table.column("standing.rank", "Rank", width: 76),
    data_table.column("standing.name", "Player"),
    data_table.column("standing.points", "Points"),
    data_table.column("latest", "Last round"),
    data_table.column("wins", "Wins"),
    data_table.column("played", "Played"),
  ]
  live table =
    data_table.table(lines, it => it.standing.player_id, @columns, default_sort: "standing.rank")

  <data_table.Search table={@table}/>
  <data_table.Table table={@table} label="Leaderboard" cards={false}>
    view cell(line, field) {
      standing = line.standing
      match field {
        "standing.rank" => { <Climb ranks={line.climb else 0}/> "{standing.rank}" }
        "standing.name" => <PlayerName name={standing.name} is_me={standing.player_id == my_id}/>
        "standing.points" => <strong>{standing.points}</strong>
        "latest" => if line.latest is some(points) { "+{points}" } else { "–" }
        else => "{@table.cell_text(line, field)}"
      }
    }
  </data_table.Table>
  <data_table.Footer table={@table}/>
}

view Climb(ranks: Int) {
  if ranks > 0 {
    <small class="climb success" role="img" aria-label="Up {ranks}">"▲{ranks} "</small>
  } else if ranks < 0 {
    <small class="climb danger" role="img" aria-label="Down {-ranks}">"▼{-ranks} "</small>
  }
}
