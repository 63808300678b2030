import calls { Edit, Seen }
import random
import tasks
import server/private_rows { Private }
import server/saved_state
import server/scenarios { TestClient, anonymous, becomes_true, kill, start, wait }
import ./account { joined }
import ./entries
import ./entry { Entry, EntryName }
import ./main { play }
import ./people { invited }
import ./results { Results }
import ./round { AnswerText, Plan, Prompt, Prompts, Sheet }
import ./schedule
import ./helpers/clubs { entry_on, host_with_cast }
import ./helpers/games { Game, answered_game, closed_game, first_standings }
import ./helpers/playing { answer, answering, open_round }

with scenarios

test "a round closes by itself on time, and not before" {
  play(() => {
    game = answered_game()
    wait(58m)
    expect not game.has_closed()
    wait(2m)
    expect game.standings() == first_standings and game.results().waiting == 1
    expect anonymous().send(Server.results.of_round(game.id)) fails e and e.kind is :signed_out
  })
}

test "a round whose time passed while the server was down closes when it starts" {
  play(() => {
    game = answered_game()
    kill()
    wait(2h)
    start([])
    expect becomes_true(5s, () => game.has_closed())
    expect game.standings() == first_standings
  })
}

test "only a host closes a round early, and it then stays closed" {
  play(() => {
    Game { host, ann, id } = answered_game()
    expect ann.send(Server.closing.close_now(id)) fails e and e.kind is :forbidden
    host.send(Server.closing.close_now(id))
    expect answer(ann, id, ["Mara"]) fails e and e.message == "This round has closed."
    expect host.send(Server.closing.close_now(id)) fails e and e.message == "This round has closed."
    expect host.send(Server.schedule.take_back(id)) fails e
      and e.message == "This round has closed."
  })
}

test "an answer that races the closing is either counted or refused" {
  play(() => {
    host = host_with_cast()
    (players, id) = ([joined("ann"), joined("bo")], open_round(host))
    saves = players.map(player => answering(player, id, ["Pip"]))
    simulate(only: [], () => {
      replies = tasks.map_index(3, i => {
        if i == 2 {
          host.post_call(Server.closing.close_now(id))
        } else {
          players[i].post_call(saves[i])
        }
      })

      counted = Game { host, ann: players[0], id }.results().standings.map(row => copy row.name)
      expect counted.has("ann") == (replies[0].status() == 200)
      expect counted.has("bo") == (replies[1].status() == 200)
    })
  })
}

test "changing the cast after closing changes no result" {
  play(() => {
    game = closed_game()
    at_closing = game.results()
    game.host.send(Server.entries.remove(Seen.of(entry_on(game.host, :cast, "Mira Quill"))))
    _ = game.host.send(Server.entries.add(:cast, entries.Names { name: "Mora" }))
    expect game.results() == at_closing
  })
}

test "a player who is disabled or made a host keeps their answers and their points" {
  play(() => {
    (game, (flo, flo_id)) = (answered_game(), invited("flo"))
    answer(flo, game.id, ["ThePip"])
    game.host.send(
      each(Server.people.set_disabled(flo_id, true), Server.people.set_role(flo_id, :host))
    )
    game.host.send(Server.closing.close_now(game.id))
    expect game.standings() == "1 ann 10, 2 bo 5, 2 flo 5, 4 cy 2, 4 di 2, 6 ed 0"
  })
}

fn random_word(edit rng: random.Rng) -> Text {
  var word = ""
  for _ in 0..10 { word.push_char(Char(u8('a' + u8(rng.below(26))))) }
  word
}

// Answers that are all different but equally long are the most work to group.
test "a round with 300 players, 12 prompts and 100 characters closes" {
  set_time_limit(120s)
  var db = State {}, rng = random.new(1)
  for i in 0..100 {
    db.entries.put("{i}", Entry { name: EntryName.of(random_word(edit rng)) else never })
  }

  prompts = Prompts.of(List.filled_by(12, id => Prompt { id, question: "Who?" })) else never
  for player in 0..300 {
    var sheet = Sheet {}
    for id in 0..12 {
      sheet.answers[id] = AnswerText.of(random_word(edit rng)) else never
    }

    sheet.answers[player % 12] = "Pip"
    db.sheets.put(("big", "{player}"), Private("{player}", sheet))
  }

  due = Round { plan: Plan { title: "Big", prompts }, stage: :open(Moment.epoch()) }
  db.rounds.put("big", due)
  before = copy db
  var tx = saved_state.fake_tx("", Moment.epoch())
  close(edit db, "big", due, Moment.epoch())
  saved_state.run_rules(before, db, edit tx)
  expect tx.broken_rule is none
  expect db.scores.get("big")?.points.values() == List.filled(300, 5)
}
