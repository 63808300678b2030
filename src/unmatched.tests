import calls { Edit, Seen }
import server/scenarios { TestClient, anonymous, wait }
import ./account { joined }
import ./answers { Line }
import ./closing { Game }
import ./drafts
import ./entries { Names, member_named }
import ./lists { host_with_sample, list_named }
import ./main { play }
import ./matching { small_cast }
import ./round { AnswerText, Plan, Prompt, Prompts }
import ./rulings { counting_as }
import ./schedule { posting }
import ./rounds

with scenarios

fn described(rows: [Row]) -> List<Text> { rows.map(row => Text("{row.text} {row.count}")) }

// ## Making rows

fn rows_for(texts: [Text]) -> List<Text> { described(rows_of(texts, small_cast())) }

test "a name, a typo in one and an answer that would wait have no row" {
  expect rows_for(["Pip", "the captian", "Mora", "Quill", "Moro"]) == ["Moro 1"]
  expect rows_for([]).is_empty()
}

test "a row has the commonest way that it was typed, and counts every way" {
  expect rows_for(["Seagull", "sea-gull!", "the seagull", "sea-gull!", "Seagul", "Ant", "Ant"])
    == ["sea-gull! 4", "Ant 2", "Seagul 1"]
}

test "ties go by the alphabet, whatever the case, the accents or the order of the answers" {
  texts: List<Text> = ["Zed", "ant", "Éclair", "¡Fog!", "The Kraken", "Moose", "Bee"]
  expect rows_for(each(texts, texts.reversed()))
    == ["ant 1", "Bee 1", "Éclair 1", "¡Fog! 1", "Moose 1", "The Kraken 1", "Zed 1"]
  ways: List<Text> = ["The Moose", "moose"]
  expect rows_for(each(ways, ways.reversed())) == ["moose 2"]
}

// ## A club's rows

data Club { host: TestClient, fans: List<TestClient>, episodes: Source }

// A prompt's list, and what each fan types for it.
data Asked { source: Source, texts: List<AnswerText> }

fn sample_club(fan_count: Size) -> Club {
  host = host_with_sample()
  episodes = Source.list(list_named(host, "Lanternfall episodes").id)
  Club { host, fans: List.filled_by(fan_count, i => joined("fan{i}")), episodes }
}

fn on_cast(texts: [AnswerText]) -> Asked { Asked { source: :cast, texts } }

fn Club.open_week(self, asked: [Asked]) -> Game {
  prompts =
    List.filled_by(asked.size, id => Prompt { id, question: "Who?", source: asked[id].source })
  plan = Plan { title: "This week", prompts: Prompts.of(prompts) else panic("too many prompts") }
  id = @host.send(Server.drafts.create(plan))
  @host.send(posting(@host, id))
  for i, fan in @fans {
    lines = prompts.map(it => Line { prompt_id: it.id, text: asked[it.id].texts.get(i) else "" })
    _ = fan.send(Server.answers.save(id, Edit.of(fan.send(Server.answers.mine(id)), lines)))
  }

  Game { host: @host, ann: @fans[0], id }
}

fn Club.play_week(self, asked: [Asked]) -> ignorable Game {
  game = @open_week(asked)
  game.close_now()
  game
}

fn Club.rows(self, list: Source) -> List<Text> {
  described(@host.send(Server.unmatched.on_list(list)))
}

fn Club.play_week_1(self) -> ignorable Game {
  @play_week([
    on_cast([
      "Captain Mara", "Captain Mara", "captain mara!", "Captain Marra", "Doctor Okafor",
      "Ambrose Vane", "gus haloran", "Quill",
    ]),
  ])
}

const after_week_1: List<Text> = [
  "Captain Mara 3", "Ambrose Vane 1", "Captain Marra 1", "Doctor Okafor 1",
]

fn Club.play_two_weeks(self) {
  @host.send(counting_as(@play_week_1(), 0, "Doctor Okafor", "Dr. Zoë Okafor"))
  @play_week([
    on_cast(["Doctor Okafor"]),
    Asked { source: @episodes, texts: ["Ep 2", "Captain Mara"] },
    Asked { source: :anything, texts: ["Hammock"] },
  ])
}

const after_week_2: List<Text> = [
  "Captain Mara 3", "Doctor Okafor 2", "Ambrose Vane 1", "Captain Marra 1",
]

test "only a host is given a list's rows" {
  play(() => {
    club = sample_club(8)
    club.play_week_1()
    expect club.rows(:cast) == after_week_1
    asking = Server.unmatched.on_list(:cast)
    expect club.fans[0].send(asking) fails e and e.kind is :forbidden
    expect anonymous().send(asking) fails e and e.kind is :signed_out
  })
}

test "a list's rows count only its own prompts' answers, even one that a host has moved" {
  play(() => {
    club = sample_club(8)
    club.play_two_weeks()
    expect club.rows(:cast) == after_week_2
    expect club.rows(club.episodes) == ["Captain Mara 1", "Ep 2 1"]

    expect club.rows(:anything) fails e and e.kind is :not_found
  })
}

test "the rows come from the latest eight closed rounds that use the list" {
  play(() => {
    club = sample_club(1)
    club.play_week([on_cast(["Seagull"])])
    club.play_week([on_cast(["Parrot"]), on_cast(["Pip"])])
    for _ in 0..6 { club.play_week([on_cast(["Pip"])]) }
    expect club.rows(:cast) == ["Parrot 1", "Seagull 1"]
    club.play_week([on_cast([])])
    expect club.rows(:cast) == ["Parrot 1"]
    club.play_week([Asked { source: :anything, texts: ["Hammock"] }])
    expect club.rows(:cast) == ["Parrot 1"]

    open = club.open_week([on_cast(["Kraken"])])
    expect club.rows(:cast) == ["Parrot 1"]
    open.close_now()
    expect club.rows(:cast) == ["Kraken 1"]
  })
}

test "the latest rounds are those that closed last, and not those that were written last" {
  play(() => {
    club = sample_club(1)
    long_open = club.open_week([on_cast(["Seagull"])])
    club.play_week([on_cast(["Parrot"])])
    for _ in 0..7 { club.play_week([on_cast(["Pip"])]) }
    wait(1m)
    long_open.close_now()
    expect club.rows(:cast) == ["Seagull 1"]
  })
}

test "the rows go by the list as it is now, and join answers to different prompts" {
  play(() => {
    club = sample_club(3)
    club.play_week([on_cast(["TheBarney", "TheSeagull", "Skipper"])])
    club.play_week([on_cast(["seagull", " seagull ", "Barney"])])
    expect club.rows(:cast) == ["seagull 3", "Skipper 1"]

    _ = club.host.send(Server.entries.add(:cast, Names { name: "Skipper" }))
    sample_draft = club.host.send(Server.rounds.list()).first_where(it => it.stage is :draft)
    id = sample_draft?.id else panic("the sample has a draft")
    club.host.send(Server.drafts.delete(id, Seen.of(club.host.send(Server.drafts.plan_of(id)))))
    club.host.send(Server.entries.remove(Seen.of(member_named(club.host, "Barnacle"))))
    expect club.rows(:cast) == ["seagull 3", "Barney 2"]
  })
}
