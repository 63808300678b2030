import test_tabs { BrowserTab, css }
import server/scenarios { becomes_true, wait }
import ./account { joined, signed_in }
import ./closing
import ./main { play }
import ./round { AnswerText }
import ./helpers/clubs { host_with_cast }
import ./helpers/fixtures { open_board }
import ./helpers/games { answered_game, closed_game }
import ./helpers/playing { answer, open_round }
import ./helpers/screens { bars, standings_on }

with scenarios, test_tabs

test "the results show each group, who was in it, and what it scored" {
  play(() => {
    game = closed_game()
    tab = game.ann.open_tab("/rounds/{game.id}")
    expect bars(tab, 1) == ["2 | Mara Quill | +5 each", "2 | Pip Tolliver | +5 each"]
    expect tab.texts(css("#prompt-1 .answer"))
      == ["“Mora” ed", "“Captain” di", "“Mara” cy", "“Pip” You", "“pip toliver” bo"]
    expect tab.is_visible("Waiting for a ruling: Mara Quill or Mira Quill?")
    expect bars(tab, 2) == [
      "1 | Mara Quill | +5",
      "2 | Pip Tolliver | Right, but not alone",
      "1 | Barnacle | Not accepted",
      "1 | Skipper | Not accepted",
    ]
    expect tab.is_visible("“Pip” bo, cy")
    expect tab.attribute(css("#prompt-2 .scored .fill"), "style")?.contains("50%") == true
    expect tab.attribute(css("#prompt-2 li:nth-child(2) .fill"), "style")?.contains("100%") == true
  })
}

const ways: [AnswerText] = [
  "Mouse", "mouse", "the mouse ", "House", "HOUSE", "Louse", "Ant", "ant!",
]

type Way = Int where 0 <= it < 8

test "however answers are typed or moved, a group has the words shown for a most given spelling" (
  picks: List<Way>,
  moves: List<(u8, u8)>,
) {
  var saved = open_board(picks.map(pick => copy ways[pick]))
  for (from, to) in moves {
    if picks.is_empty() { break }
    :grouped(group) = copy saved.answers[to % picks.size].place else panic("there's no list")
    saved.regroup(copy saved.answers[from % picks.size].spelling, group)
  }

  for group in board_result(State {}, "week", saved).groups {
    named = group.answers.first_where(it => it.text == group.name)
    expect named?.players.size == group.answers.map(it => it.players.size).max()
  }
}

test "a round that closed under earlier rules keeps its groups, which are named by today's" {
  saved_as: [(AnswerText, Str, Str)] = [
    ("House", "house", "mouse"),
    ("Mouse", "mouse", "mouse"),
    ("mouse", "mouse", "mouse"),
    ("Platform 9¾", "platform9", "platform9"),
    ("Platform 9½", "platform9", "platform9"),
    ("Rope", "rope", "rope"),
    ("Roope", "roope", "roope"),
  ]

  answers = saved_as.map(((text, spelling, first)) => Answer {
    player_id: Text(text),
    text,
    spelling,
    place: :grouped(:write_in(first)),
  })

  shown =
    board_result(State {}, "week", Board { question: "What?", goal: :crowd, accepted: [], answers })
  expect shown.groups.map(it => Text("{it.size} {it.name} {it.points}"))
    == ["3 Mouse 5", "2 Platform 9½ 2", "1 Roope 0", "1 Rope 0"]
}

test "the results say who leads, how you did, and that scores may change" {
  play(() => {
    game = closed_game()
    tab = game.ann.open_tab("/rounds/{game.id}")
    expect tab.is_visible("ann is in the lead")
    expect tab.is_visible("You scored 10 points, which puts you 1st of 5.")
    bos_tab = signed_in("bo").open_tab("/rounds/{game.id}")
    expect bos_tab.is_visible("You scored 5 points, which puts you 2nd of 5.")
    expect tab.is_visible("1 answer is waiting for the host's ruling, so scores may change.")
    expect standings_on(tab)
      == ["1 | ann | 10", "2 | bo | 5", "2 | cy | 5", "2 | di | 5", "5 | ed | 0"]
  })
}

test "an open answer sheet turns into the results at closing" {
  play(() => {
    game = answered_game()
    wait(59m)
    tab = game.ann.open_tab("/rounds/{game.id}")
    expect tab.is_visible("Save answers")
    expect becomes_true(2m, () => tab.is_visible("ann is in the lead"))
    expect not tab.is_visible("Save answers")
  })
}

test "a host closes a round that nobody has answered" {
  play(() => {
    host = host_with_cast()
    tab = host.open_tab("/rounds/{open_round(host)}")
    tab.click("Close now")
    tab.click("Close and reveal")
    expect tab.is_visible("Nobody has scored") and tab.is_visible("Nobody answered this one.")
    expect tab.is_visible("Nobody thought of Mara Quill or Pip Tolliver.")
  })
}

test "a player whose save arrives just after closing is told" {
  play(() => {
    game = answered_game()
    tab = game.ann.open_tab("/rounds/{game.id}")
    tab.type("Name the best sidekick", "Barnacle")
    tab.set_network(:late_request(2s))
    tab.click("Save answers")
    game.host.send(Server.closing.close_now(game.id))
    expect becomes_true(20s, () => tab.has_text(css("body"), "This round has closed."))
    expect becomes_true(20s, () => tab.is_visible("“Pip” You"))
  })
}

test "nobody wins a round in which nobody scored" {
  play(() => {
    (host, ann) = (host_with_cast(), joined("ann"))
    id = open_round(host)
    answer(ann, id, ["Pip"])
    host.send(Server.closing.close_now(id))
    tab = ann.open_tab("/rounds/{id}")
    expect tab.is_visible("Nobody has scored") and bars(tab, 1) == ["1 | Pip Tolliver | No match"]
  })
}
