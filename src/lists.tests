import test_tabs { css }
import server/scenarios { TestClient, anonymous, wait }
import ./account { joined }
import ./entries { Names, host_with_cast }
import ./entry { Source }
import ./main { play }

with scenarios

pub fn new_list(host: TestClient, name: ListName) -> Source {
  :list(host.send(Server.lists.create(name)))
}

pub fn list_named(client: TestClient, name: Str) -> ShownList {
  client.send(Server.lists.all()).first_where(it => it.name == name) else panic("no such list")
}

pub fn names_on(client: TestClient, list: Source) -> List<Text> {
  client.send(Server.entries.on_list(list)).map(it => Text(it.member.names.name))
}

test "a list's name isn't another list's or “Cast”, whatever its case, until that's deleted" {
  play(() => {
    host = host_with_cast()
    _ = [new_list(host, "Ports"), new_list(host, "Épisodes")]
    ports = list_named(host, "Ports")
    clashes: [(ListName, Str)] = [("ÉPISODES", "Épisodes"), (" cAST ", "Cast")]
    for (name, taken) in clashes {
      message = "There's already a list called “{taken}”."
      expect new_list(host, name) fails e and e.message == message
      expect host.send(Server.lists.rename(ports.id, Edit.of(ports.name, name))) fails e
        and e.message == message
    }

    _ = host.send(Server.lists.rename(ports.id, Edit.of(ports.name, "PORTS")))
    expect host.send(Server.lists.delete(Seen.of(ports))) fails e and e.code == "changed_elsewhere"
    host.send(Server.lists.delete(Seen.of(list_named(host, "PORTS"))))
    expect new_list(host, "Ports") != :list(ports.id)
  })
}

expect ListName.of("é".repeat(40)) is not none and ListName.of(each("é".repeat(41), " ")) is none

test "entries on different lists are unrelated, even if their names are the same" {
  play(() => {
    (host, ann) = (host_with_cast(), joined("ann"))
    ships = new_list(host, "Ships")
    names = Names { name: "Barnacle", nicknames: ["Pip"] }
    id = host.send(Server.entries.add(ships, names))
    expect host.send(Server.entries.add(ships, names)) fails e
      and e.message == "Barnacle is already on the list."
    expect ann.send(Server.entries.on_list(ships))[0].shared.is_empty()
    expect ann.send(Server.entries.try_answer(ships, "Pip")) == ["Barnacle"]
    expect ann.send(Server.entries.try_answer(ships, "Mara")).is_empty()

    _ = host.send(Server.entries.update(id, Edit.of(names, Names { name: "Mara Quill" })))
    expect names_on(ann, ships) == ["Mara Quill"]
    expect names_on(ann, :cast) == ["Barnacle", "Mara Quill", "Mira Quill", "Pip Tolliver"]
  })
}

test "only a host changes a list, and nobody changes one that's deleted" {
  play(() => {
    (host, ann) = (host_with_cast(), joined("ann"))
    (ships, names) = (new_list(host, "Ships"), Names { name: "Petrel" })
    (shown, id) = (list_named(ann, "Ships"), host.send(Server.entries.add(ships, names)))
    expect anonymous().send(Server.lists.all()) fails e and e.kind is :signed_out
    expect new_list(ann, "Mine") fails e and e.kind is :forbidden

    host.send(Server.lists.delete(Seen.of(shown)))
    expect ann.send(Server.lists.all()).is_empty()
    for (client, status) in [(ann, 403), (host, 404)] {
      expect [
        client.post_call(Server.lists.rename(shown.id, Edit.of(shown.name, "Boats"))),
        client.post_call(Server.lists.delete(Seen.of(shown))),
        client.post_call(Server.entries.add(ships, Names { name: "Tern" })),
        client.post_call(Server.entries.update(id, Edit.of(names, Names { name: "Tern" }))),
        client.post_call(Server.entries.remove(Seen.of(entries.Member { id, names }))),
      ].all(reply => reply.status() == status)
    }
  })
}

// ## Through the page

test "a host makes a list, adds to it, renames it and deletes it" with test_tabs {
  play(() => {
    tab = host_with_cast().open_tab("/cast")
    tab.click("New list")
    tab.type("Name", "cast")
    tab.click("Save")
    expect tab.is_visible("There's already a list called “Cast”.")
    tab.type("Name", "Boats")
    tab.click("Save")
    expect tab.texts(css("h1")) == ["Boats"] and tab.is_visible("Nothing is on the list yet.")

    tab.click("Add an entry")
    tab.type("Name", "Petrel")
    tab.click("Save")
    tab.click("Rename list")
    tab.type("Name", "Ships")
    tab.click("Save")
    expect tab.texts(css("[role=tab], h1, .cast h2")) == ["Cast", "Ships", "Ships", "Petrel"]

    tab.click("Delete list")
    tab.click("Delete")
    expect tab.texts(css("[role=tab], h1")) == ["Cast", "The cast"] and tab.address() == "/cast"
  })
}

test "a player reads every list, and tries an answer against each" with test_tabs {
  play(() => {
    host = host_with_cast()
    _ = host.send(Server.entries.add(new_list(host, "Ships"), Names { name: "Petrel" }))
    _ = new_list(host, "episodes")
    tab = joined("ann").open_tab("/cast")
    expect tab.texts(css("main button")) == ["Cast", "episodes", "Ships"]
    tab.click("Ships")
    tab.reload()
    expect tab.texts(css(".cast h2")) == ["Petrel"] and tab.count(css("main button")) == 3
    for (answer, verdict) in [
      ("the petrol", "Counts as Petrel."),
      ("Pip", "Nothing on the list. It would be a write-in."),
    ] {
      tab.type("Try an answer", answer)
      wait(1s)
      expect tab.texts(css("output")) == [verdict]
    }

    tab.click("Cast")
    wait(1s)
    expect tab.texts(css("output")) == ["Counts as Pip Tolliver."]
  })
}
