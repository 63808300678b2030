// Prompts that are answered from anything.
import calls { Edit, Seen }
import test_tabs { css }
import server/scenarios { TestClient }
import ./drafts
import ./entries { Names }
import ./main { play }
import ./rounds
import ./rulings
import ./helpers/clubs { entry_on, host_with_cast, host_with_sample, new_ports }
import ./helpers/games {
  Asked, accepting, closed_game_of, counting_as, game_among, game_of, moving, new_players,
}
import ./helpers/playing { cabin, posting }

with scenarios

fn drafted(host: TestClient, prompt: Prompt) -> Text {
  host.send(Server.drafts.create(Plan { title: "Week 1", prompts: [prompt] }))
}

test "on a crowd prompt for anything, every answer is a write-in" {
  play(() => {
    prompt = Prompt { ..cabin("Map\nDog | Doc"), question: "What would you pack?", goal: :crowd }
    game = closed_game_of(host_with_sample(), prompt, ["Map", "map", "Mara", "Dog", "Doc"])
    expect game.groups()
      == ["2 +Map for 5: map", "1 +Doc for 0: doc", "1 +Dog for 0: dog", "1 +Mara for 0: mara"]
    expect game.host.send(Server.rulings.entries_for(game.id, 0)).is_empty()
    expect game.host.send(counting_as(game, 0, "Mara", "Mara Quill")) fails e
      and e.kind is :not_found
  })
}

test "the answers that a host typed are a lone prompt's own list, which is secret until closing"
    with test_tabs {
  play(() => {
    host = host_with_sample()
    ports = new_ports(host)
    game = game_of(host, cabin(), ["telescope", "spyglas", "compas", "Hammock"])
    for list in [ports, :cast] {
      expect game.ann.send(Server.entries.try_answer(list, "Compass")).is_empty()
    }

    expect game.ann.send(Server.entries.try_answer(:anything, "Compass")) fails e
      and e.kind is :not_found
    expect game.ann.send(Server.rounds.one(game.id)).plan.prompts == [cabin("")]
    tab = game.ann.open_tab("/rounds/{game.id}")
    expect tab.is_visible("Answer with anything") and tab.count(css("summary")) == 0

    game.close_now()
    expect game.groups() == [
      "1 Compass for 5: compas",
      "2 Spyglass for 0: spyglas telescope",
      "1 +Hammock for 0: hammock",
    ]
    tab.reload()
    expect tab.is_visible("Answer with anything") and tab.is_visible("Nobody thought of Logbook.")
    host.send(accepting(game, 0, "Hammock", true))
    expect game.standings() == "1 fan2 5, 1 fan3 5, 3 ann 0, 3 fan1 0"
  })
}

test "a host rules for any answer that they typed, even one that they've rejected, and no other" {
  play(() => {
    game = closed_game_of(host_with_cast(), cabin("Red Lamp | Lamp\nOil Lamp | Lamp\nRum"), [
      "lamp", "Rum",
    ])
    expect game.groups() == ["1 Rum for 5: rum", "1 Red Lamp or Oil Lamp: lamp"]
    game.host.send(accepting(game, 0, "Rum", false))
    game.host.send(moving(game, 0, "Rum", none))
    offered = game.host.send(Server.rulings.entries_for(game.id, 0))
    expect offered.map(it => copy it.name) == ["Red Lamp", "Oil Lamp", "Rum"]
    for id in ["Lamp", entry_on(game.host, :cast, "Barnacle").id] {
      expect game.host.send(moving(game, 0, "lamp", :entry(id))) fails e and e.kind is :not_found
    }

    game.host.send(moving(game, 0, "lamp", offered[1].group))
    game.host.send(moving(game, 0, "Rum", offered[2].group))
    expect game.groups() == ["1 Oil Lamp for 5: lamp", "1 Rum for 0: rum"]
  })
}

test "each prompt on anything has its own list, even if another's has the same name on it" {
  play(() => {
    game = game_among(host_with_cast(), new_players(2), [
      Asked { prompt: cabin("Compass | Needle"), texts: ["Needle", "Grog"] },
      Asked { prompt: cabin("Compass\nRum | Grog"), texts: ["Needle", "Grog"] },
    ])

    game.close_now()
    expect game.groups(0) == ["1 Compass for 5: needle", "1 +Grog for 0: grog"]
    expect game.groups(1) == ["1 Rum for 5: grog", "1 +Needle for 0: needle"]
    offered = [0, 1].map(position => game.host.send(Server.rulings.entries_for(game.id, position)))
    expect offered.map(groups => groups.map(it => copy it.name).join(" and "))
      == ["Compass", "Compass and Rum"]
  })
}

test "a host types from 1 to 50 accepted answers, under the rules for a paste" {
  play(() => {
    host = host_with_cast()
    things = List.filled_by(51, i => Text("Thing {i}"))
    host.send(posting(host, drafted(host, cabin(things[..50].join("\n")))))
    expect drafted(host, cabin(things.join("\n"))) fails e
      and e.message == "Prompt 1, line 51: Keep to 50 entries."
    expect drafted(host, cabin("Barnacle\n\nthe barnacle")) fails e
      and e.message == "Prompt 1, line 3: Barnacle is already on the list."

    // An id from the cast is no accepted answer here.
    pip = entry_on(host, :cast, "Pip Tolliver")
    expect host.send(posting(host, drafted(host, Prompt {
      ..cabin(" \n"),
      accepted: [pip.id],
    }))) fails e and e.message == "Prompt 1 needs at least one accepted answer."
  })
}

// Each line has the most names, which have the most letters, which have the most bytes.
fn longest_lines(count: Int) -> Text {
  names = List.filled_by(count, i => Text("{i.zero_pad(3)}{"𠀀".repeat(57)}"))
  names.map(name => List.filled(21, name).join(" | ")).join("\n")
}

test "the longest paste is taken, and the longest round can be edited" {
  set_time_limit(120s)
  play(() => {
    host = host_with_cast()
    host.send(Server.entries.paste(:cast, longest_lines(500)))
    prompts = List.filled_by(12, id => Prompt { ..cabin(longest_lines(50)), id })
    id = host.send(Server.drafts.create(Plan {
      title: "Long",
      prompts: Prompts.of(prompts) else never,
    }))

    plan = host.send(Server.drafts.plan_of(id))
    expect host.send(Server.drafts.save(id, Edit.of(plan, Plan { ..plan, title: "Longest" }))).title
      == "Longest"
  })
}

test "what a host typed is cleared when a draft's prompt changes to a list, and is on no list" {
  play(() => {
    host = host_with_cast()
    id = drafted(host, cabin())
    plan = host.send(Server.drafts.plan_of(id))
    changed = Plan { ..plan, prompts: [Prompt { ..plan.prompts[0], source: :cast }] }
    expect host.send(Server.drafts.save(id, Edit.of(plan, changed))).prompts
      == [Prompt { ..cabin(""), source: :cast }]
    expect host.send(Server.entries.paste(:anything, "Rum")) fails e and e.kind is :not_found
    expect host.send(Server.entries.add(:anything, Names { name: "Rum" })) fails e
      and e.kind is :not_found
  })
}

test "a host types a prompt's accepted answers, mends a line, and edits them again" with test_tabs {
  play(() => {
    tab = host_with_cast().open_tab("/rounds/new")
    field = "Accepted answers for prompt 1"
    tab.type("Prompt 1", "What's in the cabin?")
    tab.type("Goal of prompt 1", "Right and alone")
    tab.type("Prompt 1 is answered from", "Anything")
    tab.type(field, "Spyglass | Telescope\n| Log")
    tab.click("Save draft")
    expect tab.is_visible("Prompt 1, line 2: Enter a name of up to 60 characters.")
    tab.reload()
    expect tab.value(field) == "Spyglass | Telescope\n| Log"
    tab.type(field, "Spyglass | Telescope\nLogbook | Log")
    tab.click("Save draft")
    expect tab.is_visible("Accepted: Spyglass and Logbook")

    tab.click("Edit draft")
    expect tab.value(field) == "Spyglass | Telescope\nLogbook | Log"
    for choice in ["Cast", "Anything"] { tab.type("Prompt 1 is answered from", choice) }
    tab.click("Save draft")
    expect tab.is_visible("No answer is accepted yet.")
  })
}
