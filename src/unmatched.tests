import calls { Edit, ExportCall, Seen }
import random
import tasks
import test_tabs { BrowserTab, css }
import server/scenarios { TestClient, anonymous, wait }
import ./entries { Names }
import ./lists
import ./main { play }
import ./matching
import ./people { invited }
import ./round { AnswerText, Plan, Prompt, Prompts }
import ./grouping
import ./helpers/clubs { delete_sample_draft, entry_on, host_with_sample, list_named, new_list }
import ./helpers/fixtures { small_cast }
import ./helpers/games { Asked, Game, closed_game_of, counting_as, game_among, new_players }
import ./helpers/screens { unmatched_on }

with scenarios

fn described(rows: [Row]) -> List<Text> { rows.map(row => Text("{row.text} {row.count}")) }

// ## Making rows

fn rows_for(texts: [EntryName]) -> List<Text> { described(rows_of(texts, small_cast())) }

test "a name, a typo in one and an answer that would wait have no row" {
  expect rows_for(["Pip", "the captian", "Mora", "Quill", "Moro"]) == ["Moro 1"]
  expect rows_for([]).is_empty()
}

test "a row has the commonest way that it was typed, and counts every way" {
  expect rows_for(["Seagull", "sea-gull!", "the seagull", "sea-gull!", "Seagul", "Ant", "Ant"])
    == ["sea-gull! 4", "Ant 2", "Seagul 1"]
}

test "ties go by the alphabet, whatever the case, the accents or the order of the answers" {
  texts: List<EntryName> = ["Zed", "ant", "Éclair", "¡Fog!", "The Kraken", "Moose", "Bee"]
  expect rows_for(each(texts, texts.reversed()))
    == ["ant 1", "Bee 1", "Éclair 1", "¡Fog! 1", "Moose 1", "The Kraken 1", "Zed 1"]
  ways: List<EntryName> = ["The Moose", "moose"]
  expect rows_for(each(ways, ways.reversed())) == ["moose 2"]
}

test "an answer that matches still has a say in another's run-in “the”, as it does at closing" {
  expect rows_for(["TheThePip", "the TheThePip"]) == ["TheThePip 2"]
  expect rows_for(["TheThePip", "the TheThePip", "ThePip"]) == ["TheThePip 1", "the TheThePip 1"]
}

test "a row's text is the commonest way that can be added, where a space sets a number apart" {
  parts = [Target("ii", Entry { name: "Storm Part II" })]
  expect rows_of(["Storm PartIII", "Storm PartIII"], parts).is_empty()
  expect described(rows_of(["Storm PartIII", "Storm PartIII", "Storm Part III"], parts))
    == ["Storm Part III 3"]
}

// These make names and answers that are often alike, a typo apart, or apart by just a "the".
const pieces: [Str] = [
  "the", "The ", "ron", "Ró", "n", "a", "ptain", "1", "2", " ", "!", "ж", "🐱", "i", " i", " II",
]

fn drawn_names(edit rng: random.Rng, count: Size) -> List<EntryName> {
  var names = List<EntryName>()
  while names.size < count {
    var text = ""
    for _ in 0..=rng.below(4) { text.add(pieces[rng.below(pieces.size)]) }
    if EntryName.of(text.trim()) is some(name) { names.push(name) }
  }

  names
}

fn drawn_entries(edit rng: random.Rng) -> List<Entry> {
  drawn_names(edit rng, 8).chunks(2).map(names => Entry { name: names[0], nicknames: [names[1]] })
}

fn targets_of(list: [Entry]) -> List<Target> {
  List.filled_by(list.size, i => Target("{i}", list[i]))
}

// NOTES.md's rule, with no shortcuts: close one prompt that got every answer, and count its
// write-ins by their spelling. A row's text has to be one that a host could add.
fn plain_rows(texts: [EntryName], list: [Target]) -> List<Row> {
  typed = texts.map(text => grouping.Typed { player_id: "", text })
  closed = grouping.board_for(Prompt { id: 1, question: "Who?" }, typed, list)
  missed = closed.answers.filter(answer => answer.place is :grouped(:write_in(_)))
  var rows = List<Row>()
  for answer in missed {
    alike = missed.filter(it => it.spelling == answer.spelling).map(it => as_name(it.text))
    ways =
      alike.sorted_by(way => (-alike.count(it => it == way), reading.letters_of(way), copy way))
    text = ways.first_where(way => matching.closest_to_typed(way, list).is_empty()) else continue
    row = Row { text, count: alike.size }
    if not rows.has(row) { rows.push(row) }
  }

  rows.sorted_by(row => (-row.count, reading.letters_of(row.text), copy row.text))
}

test "the rows are the write-ins that closing a round would find" (seed: u32) {
  var rng = random.new(seed)
  list = targets_of(drawn_entries(edit rng))
  texts = drawn_names(edit rng, 60)
  expect rows_of(texts, list) == plain_rows(texts, list)
}

test "whichever entry a row is added to, its text then gives just that entry" (seed: u32) {
  var rng = random.new(seed)
  list = drawn_entries(edit rng)
  for row in rows_of(drawn_names(edit rng, 30), targets_of(list)) {
    var after = copy list
    chosen = rng.below(list.size)
    after[chosen].nicknames = Nicknames.of(list[chosen].nicknames + [row.text]) else never
    expect matching.closest_to_typed(row.text, targets_of(after)) == ["{chosen}"]
  }
}

// ## A club's rows

data Club { host: TestClient, fans: List<TestClient>, episodes: Source }

fn sample_club(fan_count: Size) -> Club {
  host = host_with_sample()
  episodes = Source.list(list_named(host, "Lanternfall episodes").id)
  Club { host, fans: new_players(fan_count), episodes }
}

fn asked_on(source: Source, texts: [AnswerText]) -> Asked {
  Asked { prompt: Prompt { id: 1, question: "Who?", source }, texts }
}

fn Club.play_week(self, asked: [Asked]) -> ignorable Game {
  game = game_among(@host, @fans, asked)
  game.close_now()
  game
}

fn Club.rows(self, list: Source) -> List<Text> {
  described(@host.send(Server.unmatched.on_list(list)))
}

fn Club.remove(self, name: Str) {
  delete_sample_draft(@host)
  @host.send(Server.entries.remove(Seen.of(entry_on(@host, :cast, name))))
}

fn Club.play_week_1(self) -> ignorable Game {
  @play_week([
    asked_on(:cast, [
      "Captain Mara", "Captain Mara", "captain mara!", "Captain Marra", "Doctor Okafor",
      "Ambrose Vane", "gus haloran", "Quill",
    ]),
  ])
}

const after_week_1: List<Text> = [
  "Captain Mara 3", "Ambrose Vane 1", "Captain Marra 1", "Doctor Okafor 1",
]

fn Club.play_two_weeks(self) {
  @host.send(counting_as(@play_week_1(), 0, "Doctor Okafor", "Dr. Zoë Okafor"))
  @play_week([
    asked_on(:cast, ["Doctor Okafor"]),
    asked_on(@episodes, ["Ep 2", "Captain Mara"]),
    asked_on(:anything, ["Hammock"]),
  ])
}

const after_week_2: List<Text> = [
  "Captain Mara 3", "Doctor Okafor 2", "Ambrose Vane 1", "Captain Marra 1",
]

test "only a host is given a list's rows" {
  play(() => {
    club = sample_club(8)
    club.play_week_1()
    expect club.rows(:cast) == after_week_1
    asking = Server.unmatched.on_list(:cast)
    expect club.fans[0].send(asking) fails e and e.kind is :forbidden
    expect anonymous().send(asking) fails e and e.kind is :signed_out
  })
}

test "a list's rows count only its own prompts' answers, even one that a host has moved" {
  play(() => {
    club = sample_club(8)
    club.play_two_weeks()
    expect club.rows(:cast) == after_week_2
    expect club.rows(club.episodes) == ["Captain Mara 1", "Ep 2 1"]
    expect club.rows(:anything) fails e and e.kind is :not_found
  })
}

test "the rows come from the latest eight closed rounds that use the list" {
  play(() => {
    club = sample_club(1)
    club.play_week([asked_on(:cast, ["Seagull"])])
    club.play_week([asked_on(:cast, ["Parrot"]), asked_on(:cast, ["Pip"])])
    for _ in 0..6 { club.play_week([asked_on(:cast, ["Pip"])]) }
    expect club.rows(:cast) == ["Parrot 1", "Seagull 1"]
    club.play_week([asked_on(:cast, [])])
    expect club.rows(:cast) == ["Parrot 1"]
    club.play_week([asked_on(:anything, ["Hammock"])])
    expect club.rows(:cast) == ["Parrot 1"]

    open = game_among(club.host, club.fans, [asked_on(:cast, ["Kraken"])])
    expect club.rows(:cast) == ["Parrot 1"]
    open.close_now()
    expect club.rows(:cast) == ["Kraken 1"]
  })
}

test "the latest rounds are those that closed last, and not those that were written last" {
  play(() => {
    club = sample_club(1)
    long_open = game_among(club.host, club.fans, [asked_on(:cast, ["Seagull"])])
    club.play_week([asked_on(:cast, ["Parrot"])])
    for _ in 0..7 { club.play_week([asked_on(:cast, ["Pip"])]) }
    wait(1m)
    long_open.close_now()
    expect club.rows(:cast) == ["Seagull 1"]
  })
}

test "the rows go by the list as it is now, and join answers to different prompts" {
  play(() => {
    club = sample_club(3)
    club.play_week([asked_on(:cast, ["TheBarney", "TheSeagull", "Skipper"])])
    club.play_week([asked_on(:cast, ["seagull", " seagull ", "Barney"])])
    expect club.rows(:cast) == ["seagull 3", "Skipper 1"]

    _ = club.host.send(Server.entries.add(:cast, Names { name: "Skipper" }))
    club.remove("Barnacle")
    expect club.rows(:cast) == ["seagull 3", "Barney 2"]
  })
}

test "a part counts as the one with its number, and one that isn't listed matches nothing" {
  play(() => {
    host = host_with_sample()
    parts = new_list(host, "Parts")
    host.send(Server.entries.paste(parts, "The Storm, Part I\nThe Storm, Part II"))
    texts: [EntryName] = [
      "The Storm part 2",
      "The Strom, Part II",
      "Storm part 1",
      "The Storm, Part III",
    ]
    expect texts.map(text => host.send(Server.entries.try_answer(parts, text)).join(" or "))
      == ["The Storm, Part II", "The Storm, Part II", "The Storm, Part I", ""]

    prompt = Prompt { id: 1, question: "Which part?", source: parts }
    game = closed_game_of(host, prompt, texts.map(text => AnswerText.of(text) else never))
    expect game.groups() == [
      "2 The Storm, Part II for 5: stormpart2 strompartii",
      "1 The Storm, Part I for 0: stormpart1",
      "1 +The Storm, Part III for 0: stormpartiii",
    ]
    expect described(host.send(Server.unmatched.on_list(parts))) == ["The Storm, Part III 1"]
  })
}

// ## Adding a row

fn Club.adding(self, text: EntryName, name: Str) -> ExportCall<()> {
  Server.unmatched.add_nickname(entry_on(@host, :cast, name).id, text)
}

fn Club.nicknames(self, name: Str) -> Text {
  entry_on(@host, :cast, name).names.nicknames.join(", ")
}

fn Club.set_nicknames(self, name: Str, nicknames: [EntryName]) {
  entry = entry_on(@host, :cast, name)
  names = Names { ..entry.names, nicknames: Nicknames.of(nicknames) else panic("too many") }
  _ = @host.send(Server.entries.update(entry.id, Edit.of(entry.names, names)))
}

fn titles(count: Size) -> List<EntryName> {
  List.filled_by(count, i => EntryName.of("Title {i}") else never)
}

test "adding a row clears those that now match, until the nickname is removed again" {
  play(() => {
    club = sample_club(8)
    club.play_two_weeks()
    adding = club.adding("Captain Mara", "Mara Quill")
    expect club.fans[0].send(adding) fails e and e.kind is :forbidden
    expect club.rows(:cast) == after_week_2

    club.host.send(adding)
    expect club.nicknames("Mara Quill") == "Mara, The Captain, Cap, Quill, Captain Mara"
    expect club.rows(:cast) == ["Doctor Okafor 2", "Ambrose Vane 1"]
    expect club.rows(club.episodes) == ["Captain Mara 1", "Ep 2 1"]
    answers: [EntryName] = ["Captain Mara", "Captain Marra"]
    for answer in answers {
      expect club.host.send(Server.entries.try_answer(:cast, answer)) == ["Mara Quill"]
    }

    club.set_nicknames("Mara Quill", ["Mara", "The Captain", "Cap", "Quill"])
    expect club.rows(:cast) == after_week_2
  })
}

test "adding a row whose “the” is run in leaves a row for the answers that had none" {
  play(() => {
    club = sample_club(3)
    birds = new_list(club.host, "Birds")
    id = club.host.send(Server.entries.add(birds, Names { name: "Gull" }))
    club.play_week([asked_on(birds, ["TheSeagull", "TheSeagull", "seagull"])])
    expect club.rows(birds) == ["TheSeagull 3"]
    club.host.send(Server.unmatched.add_nickname(id, "TheSeagull"))
    expect club.rows(birds) == ["seagull 1"]
  })
}

test "a row can be an entry's 20th nickname, but not its 21st" {
  play(() => {
    club = sample_club(8)
    club.play_week_1()
    club.set_nicknames("Lord Ambrose Vane", titles(20))
    expect club.host.send(club.adding("Ambrose Vane", "Lord Ambrose Vane")) fails e
      and e.message == "Lord Ambrose Vane already has 20 nicknames, which is the limit."
    expect club.nicknames("Lord Ambrose Vane") == titles(20).join(", ")
    expect club.rows(:cast) == after_week_1

    club.set_nicknames("Lord Ambrose Vane", titles(19))
    club.host.send(club.adding("Ambrose Vane", "Lord Ambrose Vane"))
    expect not club.rows(:cast).has("Ambrose Vane 1")
  })
}

test "a row isn't added to an entry that has been removed, or whose list has been deleted" {
  play(() => {
    club = sample_club(8)
    club.play_two_weeks()
    adding = club.adding("Captain Mara", "Barnacle")
    club.remove("Barnacle")
    expect club.host.send(adding) fails e and e.message == "That entry is no longer on the list."
    expect club.rows(:cast) == after_week_2

    id = copy entry_on(club.host, club.episodes, "A Mutiny of One").id
    club.host.send(Server.lists.delete(Seen.of(list_named(club.host, "Lanternfall episodes"))))
    expect club.host.send(Server.unmatched.add_nickname(id, "Ep 2")) fails e
      and e.message == "That list has been deleted."
    expect club.rows(club.episodes) fails e and e.message == "That list has been deleted."
  })
}

test "adding a row and editing its entry never undo each other" {
  play(() => {
    club = sample_club(0)
    (adding, pip) =
      (club.adding("Squeak", "Pip Tolliver"), entry_on(club.host, :cast, "Pip Tolliver"))
    editing = Server.entries.update(pip.id, Edit.of(pip.names, Names { name: "Philip" }))
    if each(true, false) {
      _ = club.host.send(editing)
      club.host.send(adding)
      expect club.nicknames("Philip") == "Squeak"
    } else {
      club.host.send(adding)
      expect club.host.send(editing) fails e and e.code == "changed_elsewhere"
    }
  })
}

test "a row that another host has just added isn't added again, to any entry" {
  play(() => {
    club = sample_club(0)
    club.host.send(club.adding("Captain Mara", "Mara Quill"))
    expect club.host.send(club.adding("Captain Mara", each("Mara Quill", "Mira Quill"))) fails e
      and e.message == "“Captain Mara” already matches Mara Quill."
  })
}

test "when hosts add rows at once, a row goes to one entry, and an entry loses no row" {
  play(() => {
    club = sample_club(0)
    hosts = [copy club.host, invited("hal", :host).0, invited("ida", :host).0]
    additions = [
      club.adding("Skipper", "Mara Quill"),
      club.adding("Skipper", "Barnacle"),
      club.adding("Whiskers", "Barnacle"),
    ]

    simulate(only: [], () => {
      saved = tasks.map_index(3, i => hosts[i].post_call(additions[i]).status() == 200)
      expect saved[0] != saved[1] and saved[2]
      expect club.host.send(Server.entries.try_answer(:cast, "Skipper"))
        == [if saved[0] { "Mara Quill" } else { "Barnacle" }]
      expect club.host.send(Server.entries.try_answer(:cast, "Whiskers")) == ["Barnacle"]
    })
  })
}

// ## The screen

test "a host sees each list's rows on its screen, if it has any, and a player sees none"
    with test_tabs {
  play(() => {
    club = sample_club(8)
    tab = club.host.open_tab("/cast")
    expect not tab.has_text(css("main"), "matched nothing")
    club.play_two_weeks()
    wait(2s)
    expect tab.texts(css(".unmatched h2")) == ["Answers that matched nothing"]
    expect unmatched_on(tab) == after_week_2 and tab.count(css(".unmatched > button")) == 0
    tab.click("Lanternfall episodes")
    expect unmatched_on(tab) == ["Captain Mara 1", "Ep 2 1"]

    fan_tab = club.fans[0].open_tab("/cast")
    expect fan_tab.is_visible("Mara Quill") and not fan_tab.has_text(css("main"), "matched nothing")
    expect not fan_tab.received_text().contains("Captain Marra")
  })
}

test "a host picks an entry for a row, and the rows that now match go" with test_tabs {
  play(() => {
    club = sample_club(8)
    club.play_two_weeks()
    tab = club.host.open_tab("/cast")
    tab.click("Add “Captain Mara” as a nickname")
    tab.type("Entry", "quill")
    expect tab.texts(css("[role=option]")) == ["Mara Quill", "Mira Quill"]
    tab.click(css("[role=option]", text: "Mara Quill"))
    expect tab.is_visible("“Captain Mara” now counts as Mara Quill.")
    expect tab.count(css("[role=option]")) == 0
    expect unmatched_on(tab) == ["Doctor Okafor 2", "Ambrose Vane 1"]
    expect tab.texts(css(".entry-cards .badge")).has("Captain Mara")

    tab.click("Lanternfall episodes")
    tab.click("Add “Ep 2” as a nickname")
    expect tab.texts(css("[role=option]"))
      == ["A Mutiny of One", "First Light", "Fog Over Gull Rock", "The Last Lantern"]
    tab.click(css("[role=option]", text: "A Mutiny of One"))
    expect unmatched_on(tab) == ["Captain Mara 1"]
  })
}

test "a host is told why a row wasn't added, and the row stays" with test_tabs {
  play(() => {
    club = sample_club(8)
    club.play_week_1()
    club.set_nicknames("Lord Ambrose Vane", titles(20))
    tab = club.host.open_tab("/cast")
    tab.click("Add “Ambrose Vane” as a nickname")
    tab.click(css("[role=option]", text: "Lord Ambrose Vane"))
    expect tab.texts(css("dialog .alert"))
      == ["Lord Ambrose Vane already has 20 nicknames, which is the limit."]

    tab.set_network(:late_request(2s))
    tab.click(css("[role=option]", text: "Barnacle"))
    club.remove("Barnacle")
    tab.set_network(:ok)
    wait(5s)
    expect tab.texts(css("dialog .alert")) == ["That entry is no longer on the list."]
    tab.click("Cancel")
    expect unmatched_on(tab) == after_week_1
  })
}

test "twenty rows show until the host asks for the rest, and the list stays on the first screen"
    with test_tabs {
  play(() => {
    club = sample_club(7)
    extras = List.filled_by(21, i => AnswerText.of("Extra {i + 1}") else never)
    club.play_week(extras.chunks(7).map(texts => asked_on(:cast, texts)))
    expected = extras.sorted().map(text => Text("{text} 1"))
    tab = club.host.open_tab("/cast")
    tab.resize(each(390, 1280), 700)
    expect unmatched_on(tab) == expected[..20]
    expect tab.bounding_boxes(css(".entry-cards > li"))[0].y < 500.0
    tab.click("Show all 21")
    expect unmatched_on(tab) == expected and not tab.is_visible("Show all 21")
  })
}
