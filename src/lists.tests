import tasks
import test_tabs { css }
import server/scenarios { TestClient, anonymous, wait }
import ./account { joined }
import ./entries { Names, host_with_cast }
import ./entry { Source }
import ./main { play }

with scenarios

pub fn new_list(host: TestClient, name: ListName) -> Source {
  :list(host.send(Server.lists.create(name)))
}

pub fn new_ports(host: TestClient) -> Source {
  ports = new_list(host, "Ports")
  host.send(Server.entries.paste(ports, """
    Gull Rock | The Rock
    Barnacle Bay | Barnacle
    North Light | The Light
    South Light | The Light
    """))
  ports
}

pub fn list_named(client: TestClient, name: Str) -> ShownList {
  client.send(Server.lists.all()).first_where(it => it.name == name) else panic("no such list")
}

pub fn names_on(client: TestClient, list: Source) -> List<Text> {
  client.send(Server.entries.on_list(list)).map(it => Text(it.member.names.name))
}

test "a list's name isn't another list's or “Cast”, whatever its case, until that's deleted" {
  play(() => {
    host = host_with_cast()
    _ = [new_list(host, "Ports"), new_list(host, "Épisodes")]
    ports = list_named(host, "Ports")
    clashes: [(ListName, Str)] = [("ÉPISODES", "Épisodes"), (" cAST ", "Cast")]
    for (name, taken) in clashes {
      message = "There's already a list called “{taken}”."
      expect new_list(host, name) fails e and e.message == message
      expect host.send(Server.lists.rename(ports.id, Edit.of(ports.name, name))) fails e
        and e.message == message
    }

    _ = host.send(Server.lists.rename(ports.id, Edit.of(ports.name, "PORTS")))
    expect host.send(Server.lists.delete(Seen.of(ports))) fails e and e.code == "changed_elsewhere"
    host.send(Server.lists.delete(Seen.of(list_named(host, "PORTS"))))
    expect new_list(host, "Ports") != :list(ports.id)
  })
}

expect ListName.of("é".repeat(40)) is not none and ListName.of(each("é".repeat(41), " ")) is none

test "entries on different lists are unrelated, even if their names are the same" {
  play(() => {
    (host, ann) = (host_with_cast(), joined("ann"))
    ships = new_list(host, "Ships")
    names = Names { name: "Barnacle", nicknames: ["Pip"] }
    id = host.send(Server.entries.add(ships, names))
    expect host.send(Server.entries.add(ships, names)) fails e
      and e.message == "Barnacle is already on the list."
    expect ann.send(Server.entries.on_list(ships))[0].shared.is_empty()
    expect ann.send(Server.entries.try_answer(ships, "Pip")) == ["Barnacle"]
    expect ann.send(Server.entries.try_answer(ships, "Mara")).is_empty()

    _ = host.send(Server.entries.update(id, Edit.of(names, Names { name: "Mara Quill" })))
    expect names_on(ann, ships) == ["Mara Quill"]
    expect names_on(ann, :cast) == ["Barnacle", "Mara Quill", "Mira Quill", "Pip Tolliver"]
  })
}

test "only a host changes a list, and nobody changes one that's deleted" {
  play(() => {
    (host, ann) = (host_with_cast(), joined("ann"))
    (ships, names) = (new_list(host, "Ships"), Names { name: "Petrel" })
    (shown, id) = (list_named(ann, "Ships"), host.send(Server.entries.add(ships, names)))
    expect anonymous().send(Server.lists.all()) fails e and e.kind is :signed_out
    expect new_list(ann, "Mine") fails e and e.kind is :forbidden

    host.send(Server.lists.delete(Seen.of(shown)))
    expect ann.send(Server.lists.all()).is_empty()
    for (client, status) in [(ann, 403), (host, 404)] {
      expect [
        client.post_call(Server.lists.rename(shown.id, Edit.of(shown.name, "Boats"))),
        client.post_call(Server.lists.delete(Seen.of(shown))),
        client.post_call(Server.entries.add(ships, Names { name: "Tern" })),
        client.post_call(Server.entries.paste(ships, "Tern")),
        client.post_call(Server.entries.update(id, Edit.of(names, Names { name: "Tern" }))),
        client.post_call(Server.entries.remove(Seen.of(entries.Member { id, names }))),
      ].all(reply => reply.status() == status)
    }
  })
}

test "a paste has from 1 to 500 entries, and may go into the cast" {
  play(() => {
    host = host_with_cast()
    guards = List.filled_by(501, i => Text("Guard {i}"))
    expect host.send(Server.entries.paste(:cast, guards.join("\n"))) fails e
      and e.message == "Line 501: Keep to 500 entries."
    expect host.send(Server.entries.paste(:cast, " \n")) fails e
      and e.message == "Enter at least one name."
    host.send(Server.entries.paste(:cast, guards[..500].join("\n\n")))
    expect names_on(host, :cast).size == 504
  })
}

test "of two pastes at once that share a name, one is taken whole and the other not at all" {
  play(() => {
    host = host_with_cast()
    ships = new_list(host, "Ships")
    pastes = ["Auk\nTern", "Petrel\ntern"].map(lines => Server.entries.paste(ships, lines))
    simulate(only: [], () => {
      statuses = tasks.map_index(2, i => host.post_call(pastes[i]).status())
      expect statuses.count(status => status == 200) == 1
      expect names_on(host, ships).join(" ")
        == if statuses[0] == 200 { "Auk Tern" } else { "Petrel tern" }
    })
  })
}

// ## Through the page

test "a paste that repeats a name adds nothing, and its text stays to be mended" with test_tabs {
  play(() => {
    (host, ann) = (host_with_cast(), joined("ann"))
    (ports, tab) = (new_ports(host), host.open_tab("/cast"))
    tab.click("Ports")
    tab.click("Paste entries")
    tab.type("Entries", "Skull Cove\n\nthe gull rock")
    tab.click("Add all")
    expect tab.is_visible("Line 3: Gull Rock is already on the list.")
    expect ann.send(Server.entries.paste(ports, "Skull Cove")) fails e and e.kind is :forbidden
    expect names_on(ann, ports).size == 4
    if each(false, true) {
      tab.reload()
      tab.click("Paste entries")
    }

    expect tab.value("Entries") == "Skull Cove\n\nthe gull rock"
    tab.type("Entries", "Skull Cove")
    tab.click("Add all")
    expect tab.texts(css(".cast h2"))
      == ["Barnacle Bay", "Gull Rock", "North Light", "Skull Cove", "South Light"]
  })
}

test "a host makes a list, adds to it, renames it and deletes it" with test_tabs {
  play(() => {
    tab = host_with_cast().open_tab("/cast")
    tab.click("New list")
    tab.type("Name", "cast")
    tab.click("Save")
    expect tab.is_visible("There's already a list called “Cast”.")
    tab.type("Name", "Boats")
    tab.click("Save")
    expect tab.texts(css("h1")) == ["Boats"] and tab.is_visible("Nothing is on the list yet.")

    tab.click("Add an entry")
    tab.type("Name", "Petrel")
    tab.click("Save")
    tab.click("Rename list")
    tab.type("Name", "Ships")
    tab.click("Save")
    expect tab.texts(css("[role=tab], h1, .cast h2")) == ["Cast", "Ships", "Ships", "Petrel"]

    tab.click("Delete list")
    tab.click("Delete")
    expect tab.texts(css("[role=tab], h1")) == ["Cast", "The cast"] and tab.address() == "/cast"
  })
}

test "a player reads every list, and tries an answer against each" with test_tabs {
  play(() => {
    host = host_with_cast()
    _ = host.send(Server.entries.add(new_list(host, "Ships"), Names { name: "Petrel" }))
    _ = new_list(host, "episodes")
    tab = joined("ann").open_tab("/cast")
    expect tab.texts(css("main button")) == ["Cast", "episodes", "Ships"]
    tab.click("Ships")
    tab.reload()
    expect tab.texts(css(".cast h2")) == ["Petrel"] and tab.count(css("main button")) == 3
    for (answer, verdict) in [
      ("the petrol", "Counts as Petrel."),
      ("Pip", "Nothing on the list. It would be a write-in."),
    ] {
      tab.type("Try an answer", answer)
      wait(1s)
      expect tab.texts(css("output")) == [verdict]
    }

    tab.click("Cast")
    wait(1s)
    expect tab.texts(css("output")) == ["Counts as Pip Tolliver."]
  })
}
