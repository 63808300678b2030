import calls { Seen }
import test_tabs { BrowserTab, css }
import server/backend
import server/scenarios { TestClient, anonymous, wait }
import ./account { joined, signed_in }
import ./closing
import ./main { play }
import ./round { Plan, Prompt, Round }
import ./rounds
import ./helpers/clubs { host_with_cast }
import ./helpers/games { closed_game, counting_as }
import ./helpers/playing { answer, open_round }
import ./helpers/screens { rows_on }

with scenarios, test_tabs

// Each row has the rank, the name, the points, the last round's, the wins and the rounds played.
fn table_on(tab: BrowserTab) -> List<Text> {
  rows_on(tab, "tbody tr > :not(:nth-child(2)), tbody .name", 6)
}

test "the leaderboard is empty at first, and hidden from visitors" {
  play(() => {
    expect joined("ann")
      .open_tab("/leaderboard")
      .is_visible("Scores will appear here when a round closes.")
    expect anonymous().send(Server.leaderboard.over(:all_time)) fails e and e.kind is :signed_out
  })
}

test "the lines are sent under the name that an earlier release's open tab reads" {
  play(() => {
    expect joined("ann").post_call(Server.leaderboard.over(:all_time)).contains(`"entries":[]`)
  })
}

test "the leaderboard adds up the closed rounds, and follows a ruling on an old one" {
  play(() => {
    game = closed_game()
    (bo, second) = (signed_in("bo"), open_round(game.host))
    answer(bo, second, ["Barnacle", "Pip"])
    answer(joined("flo"), second, ["Barnacle"])
    game.host.send(Server.closing.close_now(second))
    answer(bo, open_round(game.host), ["Pip", "Pip"])

    tab = game.ann.open_tab("/leaderboard")
    expect tab.is_visible("Points from 2 rounds") and tab.count(css(".alert")) == 1
    expect table_on(tab) == [
      "▲1 1 | bo | 15 | +10 | 1 | 2",
      "▼1 2 | ann | 10 | – | 1 | 1",
      "▼1 3 | cy | 5 | – | 0 | 1",
      "▼1 3 | di | 5 | – | 0 | 1",
      "3 | flo | 5 | +5 | 0 | 1",
      "▼1 6 | ed | 0 | – | 0 | 1",
    ]
    expect tab.texts(css(".podium strong")) == ["bo", "ann", "cy, di, and flo"]

    game.host.send(counting_as(game, 0, "Mora", "Mara Quill"))
    wait(2s)
    expect rows_on(tab, ".step > *", 2) == ["1st | 12 points", "2nd | 7 points", "3rd | 5 points"]
    expect tab.count(css(".alert")) == 0
  })
}

test "the last four rounds are those that closed last, whenever they were posted" {
  play(() => {
    game = closed_game()
    ids = List.filled_by(4, _ => open_round(game.host))
    answer(game.ann, ids[0], ["Pip", "Mara"])
    answer(game.ann, ids[3], ["Pip"])
    for id in ids.reversed() {
      wait(1s)
      game.host.send(Server.closing.close_now(id))
    }

    tab = game.ann.open_tab("/leaderboard")
    expect table_on(tab)[0] == "1 | ann | 15 | +5 | 2 | 3"
    tab.click("Last 4 rounds")
    expect table_on(tab) == ["1 | ann | 5 | +5 | 1 | 2"] and tab.is_visible("Points from 4 rounds")
  })
}

test "of two rounds that close together, the list and the leaderboard take the same one as the last" {
  play(() => {
    (host, ann, closes) = (host_with_cast(), joined("ann"), Clock.now() + 1h)
    ids = List.filled_by(2, _ => open_round(host, closes: closes))
    answer(ann, ids[1], ["Pip", "Mara"])
    wait(61m)
    expect ann.send(Server.leaderboard.over(:all_time)).lines[0].latest == 5
    expect ann.send(Server.rounds.list())[0].points == 5
  })
}

type Day = Int where 0 <= it < 3

test "the leaderboard's last four rounds are the first four in the list" (days: [Day; 6]) {
  var db = State {}
  plan = Plan { title: "Week", prompts: [Prompt { id: 1, question: "Who?" }] }
  for i, day in days {
    db.rounds.put("{i}", Round { plan, stage: :closed(Moment.epoch() + 24h * day) })

    // With powers of two, a total tells which rounds were counted.
    db.scores.put("{i}", Scores {
      points: Map.of(["ann"], id => (Text(id), Int(1) << i)),
      waiting: 0,
    })
  }

  ann = backend.fake_user("ann")
  (listed, line) = (rounds.list(ann, db), over(ann, db, :last_four).lines[0])
  expect line.latest == listed[0].points
  expect line.standing.points == listed[..4].sum(it => it.points else 0)
}
