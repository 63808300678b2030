import tasks
import test_tabs { css }
import server/scenarios { TestClient, anonymous, wait }
import ./account { joined, signed_in }
import ./drafts
import ./entries { Names }
import ./entry { Source }
import ./main { play }
import ./round { Plan, Prompt }
import ./rulings
import ./helpers/clubs {
  entry_on, host_with_cast, host_with_sample, list_named, names_on, new_list, new_ports,
}
import ./helpers/games { Game, closed_game_of, counting_as, game_of, moving }
import ./helpers/playing { open_round }
import ./helpers/screens { bars }

with scenarios

test "a list's name isn't another list's or “Cast”, whatever its case, until that's deleted" {
  play(() => {
    host = host_with_cast()
    _ = [new_list(host, "Ports"), new_list(host, "Épisodes")]
    ports = list_named(host, "Ports")
    clashes: [(ListName, Str)] = [("ÉPISODES", "Épisodes"), (" cAST ", "Cast")]
    for (name, taken) in clashes {
      message = "There's already a list called “{taken}”."
      expect new_list(host, name) fails e and e.message == message
      expect host.send(Server.lists.rename(ports.id, Edit.of(ports.name, name))) fails e
        and e.message == message
    }

    _ = host.send(Server.lists.rename(ports.id, Edit.of(ports.name, "PORTS")))
    expect host.send(Server.lists.delete(Seen.of(ports))) fails e and e.code == "changed_elsewhere"
    host.send(Server.lists.delete(Seen.of(list_named(host, "PORTS"))))
    expect new_list(host, "Ports") != :list(ports.id)
  })
}

expect ListName.of("é".repeat(40)) is not none and ListName.of(each("é".repeat(41), " ")) is none

test "entries on different lists are unrelated, even if their names are the same" {
  play(() => {
    (host, ann) = (host_with_cast(), joined("ann"))
    ships = new_list(host, "Ships")
    names = Names { name: "Barnacle", nicknames: ["Pip"] }
    id = host.send(Server.entries.add(ships, names))
    expect host.send(Server.entries.add(ships, names)) fails e
      and e.message == "Barnacle is already on the list."
    expect ann.send(Server.entries.on_list(ships))[0].shared.is_empty()
    expect ann.send(Server.entries.try_answer(ships, "Pip")) == ["Barnacle"]
    expect ann.send(Server.entries.try_answer(ships, "Mara")).is_empty()

    _ = host.send(Server.entries.update(id, Edit.of(names, Names { name: "Mara Quill" })))
    expect names_on(ann, ships) == ["Mara Quill"]
    expect names_on(ann, :cast) == ["Barnacle", "Mara Quill", "Mira Quill", "Pip Tolliver"]
  })
}

test "only a host changes a list, and nobody changes one that's deleted" {
  play(() => {
    (host, ann) = (host_with_cast(), joined("ann"))
    (ships, names) = (new_list(host, "Ships"), Names { name: "Petrel" })
    (shown, id) = (list_named(ann, "Ships"), host.send(Server.entries.add(ships, names)))
    expect anonymous().send(Server.lists.all()) fails e and e.kind is :signed_out
    expect new_list(ann, "Mine") fails e and e.kind is :forbidden

    host.send(Server.lists.delete(Seen.of(shown)))
    expect ann.send(Server.lists.all()).is_empty()
    for (client, status) in [(ann, 403), (host, 404)] {
      expect [
        client.post_call(Server.lists.rename(shown.id, Edit.of(shown.name, "Boats"))),
        client.post_call(Server.lists.delete(Seen.of(shown))),
        client.post_call(Server.entries.add(ships, Names { name: "Tern" })),
        client.post_call(Server.entries.paste(ships, "Tern")),
        client.post_call(Server.entries.update(id, Edit.of(names, Names { name: "Tern" }))),
        client.post_call(Server.entries.remove(Seen.of(entries.ShownEntry { id, names }))),
      ].all(reply => reply.status() == status)
    }
  })
}

test "a paste has from 1 to 500 entries, and may go into the cast" {
  play(() => {
    host = host_with_cast()
    guards = List.filled_by(501, i => Text("Guard {i}"))
    expect host.send(Server.entries.paste(:cast, guards.join("\n"))) fails e
      and e.message == "Line 501: Keep to 500 entries."
    expect host.send(Server.entries.paste(:cast, " \n")) fails e
      and e.message == "Enter at least one name."
    host.send(Server.entries.paste(:cast, guards[..500].join("\n\n")))
    expect names_on(host, :cast).size == 504
  })
}

test "of two pastes at once that share a name, one is taken whole and the other not at all" {
  play(() => {
    host = host_with_cast()
    ships = new_list(host, "Ships")
    pastes = ["Auk\nTern", "Petrel\ntern"].map(lines => Server.entries.paste(ships, lines))
    simulate(only: [], () => {
      statuses = tasks.map_index(2, i => host.post_call(pastes[i]).status())
      expect statuses.count(status => status == 200) == 1
      expect names_on(host, ships).join(" ")
        == if statuses[0] == 200 { "Auk Tern" } else { "Petrel tern" }
    })
  })
}

// ## Prompts on a list

fn ports_game() -> (Game, Source) {
  host = host_with_sample()
  ports = new_ports(host)
  game = game_of(host, Prompt { id: 1, question: "Where to?", source: ports }, [
    "Gull Rock", "the rock", "gul rock", "Barnacle", "Barnacle Bay", "Pip", "the light", "Light",
  ])

  (game, ports)
}

test "a prompt's answers are matched to its list alone, and a host can't move one off it" {
  play(() => {
    (game, _) = ports_game()
    game.close_now()
    expect game.groups() == [
      "3 Gull Rock for 5: gullrock gulrock rock",
      "2 Barnacle Bay for 2: barnacle barnaclebay",
      "1 +Pip for 0: pip",
      "2 North Light or South Light: light",
    ]
    expect game.host.send(counting_as(game, 0, "Pip", "Pip Tolliver")) fails e
      and e.message == "That isn't on this prompt's list."
  })
}

test "a list can't be deleted until its rounds have closed, and they can be ruled on afterward" {
  play(() => {
    (game, ports) = ports_game()
    (host, north) = (copy game.host, entry_on(game.host, ports, "North Light"))
    deleting = Server.lists.delete(Seen.of(list_named(host, "Ports")))
    expect host.send(deleting) fails e
      and e.message == "That list is used in “Shore leave”, which hasn't closed."

    game.close_now()
    plan = Plan { title: "Next", prompts: [Prompt { id: 1, question: "Where?", source: ports }] }
    draft_id = host.send(Server.drafts.create(plan))
    expect host.send(deleting) fails e
      and e.message == "That list is used in “Next”, which hasn't closed."

    host.send(Server.drafts.delete(draft_id, Seen.of(plan)))
    at_closing = game.results()
    host.send(deleting)
    expect game.results() == at_closing and at_closing.boards[0].source.name == "Ports"
    expect host.send(Server.drafts.create(plan)) fails e
      and e.message == "The list for prompt 1 has been deleted."

    host.send(moving(game, 0, "Light", :entry(north.id)))
    expect game.groups()[2..] == ["2 North Light for 2: light", "1 +Pip for 0: pip"]
  })
}

test "a list counts as it is at closing, and a removed entry is ruled for only if the results name it" {
  play(() => {
    (game, ports) = ports_game()
    host = copy game.host
    (bay, south) = (entry_on(host, ports, "Barnacle Bay"), entry_on(host, ports, "South Light"))
    host.send(Server.entries.remove(Seen.of(bay)))
    host.send(Server.entries.paste(ports, "Pip's Landing | Pip"))
    game.close_now()
    at_closing = game.results()
    expect game.groups()[1..4] == [
      "1 +Barnacle for 0: barnacle",
      "1 +Barnacle Bay for 0: barnaclebay",
      "1 Pip's Landing for 0: pip",
    ]

    host.send(Server.entries.remove(Seen.of(south)))
    host.send(Server.entries.paste(ports, "Light"))
    expect game.results() == at_closing
    expect host.send(Server.rulings.entries_for(game.id, 0)).map(it => copy it.name)
      == ["Gull Rock", "Light", "North Light", "Pip's Landing", "South Light"]
    expect host.send(moving(game, 0, "Barnacle", :entry(bay.id))) fails e and e.kind is :not_found
    host.send(moving(game, 0, "Barnacle", :entry(south.id)))
  })
}

test "episodes are told apart by their numbers, and from the cast" {
  play(() => {
    host = host_with_sample()
    episodes = new_list(host, "Episodes")
    host.send(
      Server.entries.paste(
        episodes,
        "The Pilot | Episode 1\nHello, Sailor | Episode 2\nBarnacle | Episode 12",
      )
    )

    game = closed_game_of(host, Prompt { id: 1, question: "Best episode?", source: episodes }, [
      "Episod 2", "hello sailor", "Barnacle", "Episode 3", "Episode 21", "Episode",
    ])
    expect game.groups() == [
      "2 Hello, Sailor for 5: episod2 hellosailor",
      "1 Barnacle for 0: barnacle",
      "1 +Episode 21 for 0: episode21",
      "1 +Episode 3 for 0: episode3",
      "1 Hello, Sailor or The Pilot: episode",
    ]
    expect game.results().boards[0].groups[1].group
      == :entry(entry_on(host, episodes, "Barnacle").id)

    host.send(Server.entries.paste(:cast, "Guard 1"))
    expect host.send(Server.entries.try_answer(:cast, "Guard 2")).is_empty()
    expect host.send(Server.entries.try_answer(:cast, "Pip1")) == ["Pip Tolliver"]
  })
}

test "numbers are compared digit by digit, and only a letter parts two" {
  play(() => {
    host = host_with_sample()
    episodes = Source.list(list_named(host, "Lanternfall episodes").id)
    expect host.send(Server.entries.try_answer(episodes, "Episod 1")) == ["First Light"]
    expect host.send(Server.entries.try_answer(episodes, "Episode 01")).is_empty()
    expect host.send(Server.entries.paste(episodes, "1.12\n11.2")) fails e
      and e.message == "Line 2: 1.12 is already on the list."
    host.send(Server.entries.paste(episodes, "1x12\n11x2"))
    expect names_on(host, episodes)[..2] == ["11x2", "1x12"]
  })
}

test "a raised digit tells two entries apart, and is matched by a plain one" {
  play(() => {
    host = host_with_cast()
    films = new_list(host, "Films")
    host.send(Server.entries.paste(films, "Alien\nAlien³"))
    expect host.send(Server.entries.try_answer(films, "Alien 3")) == ["Alien³"]
    expect host.send(Server.entries.try_answer(films, "Alien")) == ["Alien"]
    expect host.send(Server.entries.paste(films, "Alien 3")) fails e
      and e.message == "Line 1: Alien³ is already on the list."
  })
}

test "a lone prompt accepts only entries of its own list, which then can't be removed" {
  play(() => {
    host = host_with_cast()
    ports = new_ports(host)
    (pip, rock) = (entry_on(host, :cast, "Pip Tolliver"), entry_on(host, ports, "Gull Rock"))
    prompt = Prompt {
      id: 1,
      question: "A rock?",
      goal: :lone,
      accepted: [pip.id, rock.id],
      source: ports,
    }

    game = game_of(host, prompt, ["the rock", "Pip"])
    expect host.send(Server.entries.remove(Seen.of(rock))) fails e
      and e.message == "It's an accepted answer in “Shore leave”, which hasn't closed."
    game.close_now()
    expect game.groups() == ["1 Gull Rock for 5: rock", "1 +Pip for 0: pip"]
    expect game.results().boards[0].unclaimed.is_empty()
  })
}

test "a list isn't deleted just as a draft that uses it is saved" {
  play(() => {
    host = host_with_cast()
    prompt = Prompt { id: 1, question: "Where?", source: new_ports(host) }
    saving = Server.drafts.create(Plan { title: "Next", prompts: [prompt] })
    deleting = Server.lists.delete(Seen.of(list_named(host, "Ports")))
    simulate(only: [], () => {
      replies = tasks.map_index(2, i => if i == 0 {
        host.post_call(saving)
      } else {
        host.post_call(deleting)
      })

      expect replies.count(reply => reply.status() == 200) == 1
    })
  })
}

// ## Through the page

test "a paste that repeats a name adds nothing, and its text stays to be mended" with test_tabs {
  play(() => {
    (host, ann) = (host_with_cast(), joined("ann"))
    (ports, tab) = (new_ports(host), host.open_tab("/cast"))
    tab.click("Ports")
    tab.click("Paste entries")
    tab.type("Entries", "Skull Cove\n\nthe gull rock")
    tab.click("Add all")
    expect tab.is_visible("Line 3: Gull Rock is already on the list.")
    expect ann.send(Server.entries.paste(ports, "Skull Cove")) fails e and e.kind is :forbidden
    expect names_on(ann, ports).size == 4
    if each(false, true) {
      tab.reload()
      tab.click("Paste entries")
    }

    expect tab.value("Entries") == "Skull Cove\n\nthe gull rock"
    tab.type("Entries", "Skull Cove")
    tab.click("Add all")
    expect tab.texts(css(".entry-cards h2"))
      == ["Barnacle Bay", "Gull Rock", "North Light", "Skull Cove", "South Light"]
  })
}

test "a host makes a list, adds to it, renames it and deletes it" with test_tabs {
  play(() => {
    tab = host_with_cast().open_tab("/cast")
    tab.click("New list")
    tab.type("Name", "cast")
    tab.click("Save")
    expect tab.is_visible("There's already a list called “Cast”.")
    tab.type("Name", "Boats")
    tab.click("Save")
    expect tab.texts(css("h1")) == ["Boats"] and tab.is_visible("Nothing is on the list yet.")

    tab.click("Add an entry")
    tab.type("Name", "Petrel")
    tab.click("Save")
    tab.click("Rename list")
    tab.type("Name", "Ships")
    tab.click("Save")
    expect tab.texts(css("[role=tab], h1, .entry-cards h2")) == ["Cast", "Ships", "Ships", "Petrel"]

    tab.click("Delete list")
    tab.click("Delete")
    expect tab.texts(css("[role=tab], h1")) == ["Cast", "The cast"] and tab.address() == "/cast"
  })
}

test "a player reads every list, and tries an answer against each" with test_tabs {
  play(() => {
    host = host_with_cast()
    _ = host.send(Server.entries.add(new_list(host, "Ships"), Names { name: "Petrel" }))
    _ = new_list(host, "episodes")
    tab = joined("ann").open_tab("/cast")
    expect tab.texts(css("main button")) == ["Cast", "episodes", "Ships"]
    tab.click("Ships")
    tab.reload()
    expect tab.texts(css(".entry-cards h2")) == ["Petrel"] and tab.count(css("main button")) == 3
    for (answer, verdict) in [
      ("the petrol", "Counts as Petrel."),
      ("Pip", "Nothing on the list. It would be a write-in."),
    ] {
      tab.type("Try an answer", answer)
      wait(1s)
      expect tab.texts(css("output")) == [verdict]
    }

    tab.click("Cast")
    wait(1s)
    expect tab.texts(css("output")) == ["Counts as Pip Tolliver."]
  })
}

test "the answer sheet says what each prompt is answered from, and has just the round's lists"
    with test_tabs {
  play(() => {
    (host, ann) = (host_with_cast(), joined("ann"))
    (ports, _) = (new_ports(host), new_list(host, "Ships"))
    id = open_round(host, Plan {
      title: "Week 1",
      prompts: [
        Prompt { id: 1, question: "Where from?", source: ports },
        Prompt { id: 2, question: "With whom?" },
        Prompt { id: 3, question: "Where to?", source: ports },
      ],
    })

    tab = ann.open_tab("/rounds/{id}")
    expect tab.texts(css(".source"))
      == ["Answered from “Ports”", "Answered from the cast", "Answered from “Ports”"]
    expect tab.texts(css("summary")) == ["Ports", "Who's who"]
    tab.click("Ports")
    expect tab.texts(css("details[open] strong"))
      == ["Barnacle Bay", "Gull Rock", "North Light", "South Light"]
  })
}

test "a host is told which round uses a list, and is offered only its entries once it's deleted"
    with test_tabs {
  play(() => {
    (game, _) = ports_game()
    tab = game.host.open_tab("/cast")
    tab.click("Ports")
    tab.click("Delete list")
    tab.click("Delete")
    expect tab.has_text(css("body"), "That list is used in “Shore leave”, which hasn't closed.")

    game.close_now()
    tab.click("Delete list")
    tab.click("Delete")
    expect tab.texts(css("h1")) == ["The cast"]
    tab.visit("/rounds/{game.id}")
    expect tab.texts(css(".source")) == ["Answered from “Ports”"]
    tab.click("Move “Pip” in prompt 1")
    expect tab.texts(css("[role=option]"))
      == ["Gull Rock (3)", "Barnacle Bay (2)", "North Light", "South Light"]
    tab.click("Cancel")
    tab.click("Count “Light” as North Light")
    expect bars(tab, 1) == [
      "3 | Gull Rock | +5 each",
      "2 | Barnacle Bay | +2 each",
      "2 | North Light | +2 each",
      "1 | Pip | No match",
    ]
  })
}
