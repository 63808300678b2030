import test_tabs { css }
import server/scenarios { kill, start }
import ./main { play }
import ./results { board_result }
import ./round { AnswerText }
import ./helpers/clubs { host_with_cast }
import ./helpers/fixtures { open_board }
import ./helpers/games { Asked, closed_game_of, game_among, group_in, moving, new_players }
import ./helpers/playing { cabin, on_anything }
import ./helpers/screens { bars }

with scenarios

test "a group is shown, offered and recorded by its most given spelling" with test_tabs {
  play(() => {
    game = closed_game_of(host_with_cast(), on_anything, ["Mouse", "mouse", "House", "Rope"])
    tab = game.host.open_tab("/rounds/{game.id}")
    expect bars(tab, 1) == ["3 | Mouse | +5 each", "1 | Rope | No match"]
    tab.click("Move “Rope” in prompt 1")
    tab.click(css("[role=option]", text: "Mouse (3)"))
    expect tab.texts(css(".rulings p")) == ["Admin counted “Rope” as Mouse."]
  })
}

test "a host is asked to accept a group by its most given spelling" with test_tabs {
  play(() => {
    game = closed_game_of(host_with_cast(), cabin("Compass"), ["Sextant", "Sextant!", "Extant"])
    tab = game.host.open_tab("/rounds/{game.id}")
    tab.click("Accept Sextant in prompt 1")
    expect tab.texts(css(".rulings p")) == ["Admin accepted Sextant."]
  })
}

test "a group is called by the spelling that its typos are nearest to" {
  play(() => {
    game = closed_game_of(host_with_cast(), on_anything, [
      "parrot", "parot", "parrott", "parret", "Lantern", "Lanern", "Lanterm",
    ])
    expect game.results().boards[0].groups.map(it => Text("{it.size} {it.name}"))
      == ["4 parrot", "3 Lantern"]
  })
}

test "of tied spellings, the one that began the group names it, and then the alphabet" {
  play(() => {
    game = closed_game_of(host_with_cast(), on_anything, ["parrot", "parot", "parrott", "Parret"])
    expect game.groups() == ["4 +parrot for 5: parot parret parrot parrott"]
    game.host.send(moving(game, 0, "parrot", none))
    expect game.groups() == ["3 +parot for 5: parot parret parrott", "1 +parrot for 0: parrot"]

    // A group that a host made was begun by the answer that they set apart.
    game.host.send(moving(game, 0, "Parret", group_in(game, 0, "parrot").group))
    expect game.groups() == ["2 +parot for 5: parot parrott", "2 +parrot for 5: parret parrot"]
  })
}

test "each group that a host made is named by its own ruling, after a restart too" {
  play(() => {
    game = game_among(host_with_cast(), new_players(4), [
      Asked { prompt: on_anything, texts: ["Tent", "Tents", "Tents", "Map"] },
      Asked { prompt: on_anything, texts: ["Rope", "Ropes", "Ropes", "Axe"] },
    ])

    game.close_now()
    game.host.send(moving(game, 0, "Tent", none))
    game.host.send(moving(game, 1, "Rope", none))
    game.host.send(moving(game, 0, "Map", group_in(game, 0, "Tent").group))
    game.host.send(moving(game, 1, "Axe", group_in(game, 1, "Rope").group))
    if each(false, true) {
      kill()
      start([])
    }

    expect game.groups(0) == ["2 +Tent for 5: map tent", "2 +Tents for 5: tents"]
    expect game.groups(1) == ["2 +Rope for 5: axe rope", "2 +Ropes for 5: ropes"]
  })
}

// ## With no server

const ways: [AnswerText] = [
  "Mouse", "mouse", "the mouse ", "House", "HOUSE", "Louse", "Ant", "ant!",
]

type Way = Int where 0 <= it < 8

test "however answers are typed or moved, a group has the words shown for a most given spelling" (
  picks: List<Way>,
  moves: List<(u8, u8)>,
) {
  var saved = open_board(picks.map(pick => copy ways[pick]))
  for (from, to) in moves {
    if picks.is_empty() { break }
    :grouped(group) = copy saved.answers[to % picks.size].place else panic("there's no list")
    saved.regroup(copy saved.answers[from % picks.size].spelling, group)
  }

  for group in board_result(State {}, "week", saved).groups {
    named = group.answers.first_where(it => it.text == group.name)
    expect named?.players.size == group.answers.map(it => it.players.size).max()
  }
}

test "a round that closed under earlier rules keeps its groups, which are named by today's" {
  saved_as: [(AnswerText, Str, Str)] = [
    ("House", "house", "mouse"),
    ("Mouse", "mouse", "mouse"),
    ("mouse", "mouse", "mouse"),
    ("Platform 9¾", "platform9", "platform9"),
    ("Platform 9½", "platform9", "platform9"),
    ("Rope", "rope", "rope"),
    ("Roope", "roope", "roope"),
  ]

  answers = saved_as.map(((text, spelling, first)) => Answer {
    player_id: Text(text),
    text,
    spelling,
    place: :grouped(:write_in(first)),
  })

  shown =
    board_result(State {}, "week", Board { question: "What?", goal: :crowd, accepted: [], answers })
  expect shown.groups.map(it => Text("{it.size} {it.name} {it.points}"))
    == ["3 Mouse 5", "2 Platform 9½ 2", "1 Roope 0", "1 Rope 0"]
}
