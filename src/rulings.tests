import calls { ExportCall }
import tasks
import test_tabs { BrowserTab, css }
import server/scenarios { TestClient, becomes_true, wait }
import ./account { joined }
import ./entries
import ./closing
import ./main { play }
import ./people { invited }
import ./round { AnswerText }
import ./helpers/clubs { entry_on, host_with_cast, host_with_sample }
import ./helpers/games {
  Game, accepting, answer_in, answered_game, closed_game, closed_game_of, counting_as,
  first_standings, group_in, moving,
}
import ./helpers/playing { answer, on_anything, open_round }
import ./helpers/screens { bars, standings_on }

with scenarios

test "ruling on a tie rescores even the players whose answers didn't move" {
  play(() => {
    game = closed_game()
    game.host.send(counting_as(game, 0, "Mora", "Mara Quill"))
    expect game.standings() == "1 ann 7, 2 cy 5, 2 di 5, 2 ed 5, 5 bo 2"
    expect game.results().waiting == 0
  })
}

test "a lone answer loses its points when another joins it, and gets them back when that leaves" {
  play(() => {
    game = closed_game()
    game.host.send(counting_as(game, 1, "Skipper", "Mara Quill"))
    expect game.standings() == "1 ann 5, 1 bo 5, 1 cy 5, 1 di 5, 5 ed 0"
    game.host.send(moving(game, 1, "Skipper", none))
    expect game.standings() == first_standings
  })
}

test "answers that are spelled alike move together, but only on that prompt" {
  play(() => {
    game = closed_game()
    game.host.send(moving(game, 1, "Pip", group_in(game, 1, "Skipper").group))
    expect group_in(game, 1, "Pip").size == 3 and group_in(game, 0, "Pip Tolliver").size == 2
  })
}

test "a ruling moves an answer however its “the” was typed" {
  play(() => {
    game = answered_game()
    texts: [AnswerText] = ["the mora", "the-mora", "TheMora", "the\u{a0}mora"]
    for i, text in texts { answer(joined("fan{i}"), game.id, [text]) }
    game.host.send(Server.closing.close_now(game.id))
    expect game.results().waiting == 5
    game.host.send(counting_as(game, 0, "Mora", "Mira Quill"))
    expect group_in(game, 0, "Mira Quill").size == 5 and game.results().waiting == 0
  })
}

test "“the Ron” and “Theron” are different answers, and a ruling moves just one" {
  play(() => {
    game = answered_game()
    for names in [entries.Names { name: "Ron" }, entries.Names { name: "Theron" }] {
      _ = game.host.send(Server.entries.add(:cast, names))
    }

    answer(joined("flo"), game.id, ["the Ron"])
    answer(joined("gil"), game.id, ["Theron"])
    game.host.send(Server.closing.close_now(game.id))
    expect group_in(game, 0, "Theron").size == 1 and group_in(game, 0, "Ron").size == 1
    game.host.send(counting_as(game, 0, "the Ron", "Barnacle"))
    expect group_in(game, 0, "Theron").size == 1 and group_in(game, 0, "Barnacle").size == 1
  })
}

test "a host accepts a write-in, and stops accepting a character" {
  play(() => {
    game = closed_game()
    game.host.send(accepting(game, 1, "Skipper", true))
    game.host.send(accepting(game, 1, "Mara Quill", false))
    expect game.standings() == "1 ann 5, 1 bo 5, 1 cy 5, 1 di 5, 1 ed 5"
  })
}

test "a group isn't accepted if it has changed since the host saw it" {
  play(() => {
    game = closed_game()
    late = accepting(game, 1, "Barnacle", true)
    game.host.send(counting_as(game, 1, "Skipper", "Barnacle"))
    expect game.host.send(late) fails e and e.code == "changed_elsewhere"
  })
}

test "a player can't make a ruling" {
  play(() => {
    game = closed_game()
    expect game.ann.send(counting_as(game, 0, "Mora", "Mira Quill")) fails e
      and e.kind is :forbidden
    expect game.ann.send(accepting(game, 1, "Skipper", true)) fails e and e.kind is :forbidden
  })
}

test "a ruling that makes no sense is explained" {
  play(() => {
    game = closed_game()
    (mora, skipper) = (Seen.of(answer_in(game, 0, "Mora")), group_in(game, 1, "Skipper").group)
    late_acceptance = accepting(game, 1, "Skipper", true)
    game.host.send(counting_as(game, 1, "Skipper", "Barnacle"))
    for (call, message) in [
      (
        Server.rulings.regroup(open_round(game.host), 0, mora, none),
        "That round hasn't closed yet.",
      ),
      (Server.rulings.regroup(game.id, 2, mora, none), "There's no such prompt."),
      (Server.rulings.regroup(game.id, 1, mora, none), "Nobody gave that answer."),
      (moving(game, 0, "Mora", :entry("nobody")), "That isn't on this prompt's list."),
      (moving(game, 1, "Pip", skipper), "That group has been merged into another."),
      (late_acceptance, "That group has been merged into another."),
      (counting_as(game, 0, "Pip", "Pip Tolliver"), "That answer is already in that group."),
      (accepting(game, 0, "Pip Tolliver", true), "A crowd prompt has no wrong answers."),
    ] {
      expect game.host.send(call) fails e and e.message == message
    }

    expect game.standings() == first_standings
  })
}

test "of two hosts who rule on the same answer at once, just one succeeds" {
  play(() => {
    game = closed_game()
    hosts = [copy game.host, invited("flo", :host).0]
    moves = ["Mara Quill", "Mira Quill"].map(name => counting_as(game, 0, "Mora", name))
    simulate(only: [], () => {
      statuses = tasks.map_index(2, i => hosts[i].post_call(moves[i]).status())
      expect statuses.count(status => status == 200) == 1
      expect group_in(game, 0, "Mara Quill").size == if statuses[0] == 200 { 3 } else { 2 }
    })
  })
}

test "a ruling is saved once, with its scores, even if the server crashes or its disk fails" {
  set_time_limit(120s)
  play(() => {
    game = closed_game()
    same_call = game.host.with_header("idempotency-key", "first-ruling")
    move = counting_as(game, 0, "Mora", "Mara Quill")
    _ = simulate(() => same_call.post_call(move))
    same_call.send(move)
    expect game.standings() == "1 ann 7, 2 cy 5, 2 di 5, 2 ed 5, 5 bo 2"
    expect game.ann.send(Server.rulings.of_round(game.id)).size == 1
  })
}

// ## Through the page

test "a host rules on a tie, and a player's open screen follows" with test_tabs {
  play(() => {
    Game { host, ann, id } = closed_game()
    (bench, tab) = (host.open_tab("/rounds/{id}"), ann.open_tab("/rounds/{id}"))
    expect tab.count(css("main button")) == 0 and tab.count(css(".alert")) == 1
    bench.click("Count “Mora” as Mara Quill")
    expect becomes_true(5s, () => tab.is_visible("ann wins the round"))
    expect bars(tab, 1) == ["3 | Mara Quill | +5 each", "2 | Pip Tolliver | +2 each"]
    expect standings_on(tab)
      == ["1 | ann | 7", "2 | cy | 5", "2 | di | 5", "2 | ed | 5", "5 | bo | 2"]
    expect tab.is_visible("Admin counted “Mora” as Mara Quill.") and tab.count(css(".alert")) == 0
  })
}

test "a host moves an answer by the dialog, sets it apart again, and accepts it" with test_tabs {
  play(() => {
    game = closed_game()
    tab = game.host.open_tab("/rounds/{game.id}")
    for search in ["mira", "own"] {
      tab.click("Move “Skipper” in prompt 2")
      tab.type("Group", search)
      tab.press("enter")
      wait(1s)
    }

    tab.click("Accept Skipper in prompt 2")
    wait(1s)
    tab.click("Reject Mara Quill in prompt 2")
    expect bars(tab, 2)[0] == "1 | Skipper | +5" and tab.is_visible("5 fans tie for first")
    expect tab.texts(css(".rulings p")) == [
      "Admin rejected Mara Quill.",
      "Admin accepted Skipper.",
      "Admin gave “Skipper” a group of its own.",
      "Admin counted “Skipper” as Mira Quill.",
    ]
  })
}

test "a host whose ruling is overtaken by another is told" with test_tabs {
  play(() => {
    game = closed_game()
    tab = game.host.open_tab("/rounds/{game.id}")
    tab.set_network(:late_request(2s))
    tab.click("Count “Mora” as Mira Quill")
    game.host.send(counting_as(game, 0, "Mora", "Mara Quill"))
    expect becomes_true(10s, () => tab.has_text(css("body"), "changed since"))
    expect group_in(game, 0, "Mara Quill").size == 3
  })
}

test "a host can rule for a character who has been taken off the list since closing"
    with test_tabs {
  play(() => {
    game = closed_game()
    game.host.send(moving(game, 1, "the captian", none))
    for name in ["Mara Quill", "Mira Quill"] {
      game.host.send(Server.entries.remove(Seen.of(entry_on(game.host, :cast, name))))
    }

    tab = game.host.open_tab("/rounds/{game.id}")
    tab.click("Count “Mora” as Mira Quill")
    expect game.results().waiting == 0 and group_in(game, 0, "Mira Quill").size == 1

    // Mara is still a right answer to the second prompt, though nobody is in her group now.
    wait(1s)
    tab.click("Move “the captian” in prompt 2")
    tab.type("Group", "mara")
    tab.press("enter")
    expect group_in(game, 1, "Mara Quill").points == 5
  })
}

fn is_offered_own_group(tab: BrowserTab, text: Str) -> Bool {
  tab.click("Move “{text}” in prompt 1")
  is_offered = tab.texts(css("[role=option]")).has("A group of its own")
  tab.click("Cancel")
  is_offered
}

fn only_pip(host: TestClient) -> Prompt {
  pip = entry_on(host, :cast, "Pip Tolliver")
  Prompt { id: 1, question: "Who?", goal: :lone, accepted: [pip.id] }
}

test "a write-in that's already alone can't be given a group of its own" with test_tabs {
  play(() => {
    host = host_with_sample()
    game = closed_game_of(host, only_pip(host), ["Pip", "Skipper"])
    game.host.send(accepting(game, 0, "Skipper", true))
    both_score: List<Text> = ["1 Pip Tolliver for 5: pip", "1 +Skipper for 5: skipper"]
    expect game.groups() == both_score

    tab = game.host.open_tab("/rounds/{game.id}")
    expect not is_offered_own_group(tab, "Skipper")
    expect game.host.send(moving(game, 0, "Skipper", none)) fails e
      and e.message == "That answer already has a group of its own."
    expect game.groups() == both_score
    expect game.ann.send(Server.rulings.of_round(game.id)).size == 1

    tab.click("Move “Pip” in prompt 1")
    tab.click(css("[role=option]", text: "A group of its own"))
    expect bars(tab, 1) == ["1 | Skipper | +5", "1 | Pip | Not accepted"]
  })
}

test "a group of its own is offered and allowed just where it would part an answer from something"
    with test_tabs {
  play(() => {
    host = host_with_sample()
    game = closed_game_of(host, only_pip(host), [
      "Pip", "Mora", "Skipper", "Seagull", "seagull!", "Kraken", "Krakken",
    ])
    tab = game.host.open_tab("/rounds/{game.id}")

    // These are taken in order, so setting "Kraken" apart leaves "Krakken" alone.
    for (text, parts) in [
      ("Skipper", false), ("Seagull", false), ("Kraken", true), ("Kraken", false),
      ("Krakken", false), ("Pip", true), ("Pip", false), ("Mora", true), ("Mora", false),
    ] {
      wait(1s)
      before = game.results()
      expect is_offered_own_group(tab, text) == parts
      expect game.host.post_call(moving(game, 0, text, none)).status()
        == if parts { 200 } else { 400 }
      expect (game.results() != before) == parts
    }
  })
}

test "the dialog says when an answer has nowhere to go" with test_tabs {
  play(() => {
    game = closed_game_of(host_with_cast(), on_anything, ["Mouse", "mouse"])
    tab = game.host.open_tab("/rounds/{game.id}")
    tab.click("Move “Mouse” in prompt 1")
    expect tab.count(css("[role=option]")) == 0
    expect tab.is_visible("There's no other group to choose.")
  })
}

test "of two hosts who each set one of a group's two spellings apart, just one succeeds" {
  play(() => {
    host = host_with_sample()
    game = closed_game_of(host, only_pip(host), ["Skipper", "Skiper"])
    game.host.send(accepting(game, 0, "Skiper", true))
    hosts = [copy game.host, invited("flo", :host).0]
    moves = ["Skipper", "Skiper"].map(text => moving(game, 0, text, none))
    simulate(only: [], () => {
      statuses = tasks.map_index(2, i => hosts[i].post_call(moves[i]).status())
      expect statuses.sorted() == [200, 400]
      expect game.results().boards[0].groups.map(it => it.points) == [5, 0]
    })
  })
}
