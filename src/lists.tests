import server/scenarios { TestClient, anonymous }
import ./account { joined }
import ./entries { Names, host_with_cast }
import ./entry { Source }
import ./main { play }

with scenarios

pub fn new_list(host: TestClient, name: ListName) -> Source {
  :list(host.send(Server.lists.create(name)))
}

pub fn list_named(client: TestClient, name: Str) -> ShownList {
  client.send(Server.lists.all()).first_where(it => it.name == name) else panic("no such list")
}

pub fn names_on(client: TestClient, list: Source) -> List<Text> {
  client.send(Server.entries.on_list(list)).map(it => Text(it.member.names.name))
}

test "a list's name isn't another list's or “Cast”, whatever its case, until that's deleted" {
  play(() => {
    host = host_with_cast()
    _ = [new_list(host, "Ports"), new_list(host, "Épisodes")]
    ports = list_named(host, "Ports")
    clashes: [(ListName, Str)] = [("ÉPISODES", "Épisodes"), (" cAST ", "Cast")]
    for (name, taken) in clashes {
      message = "There's already a list called “{taken}”."
      expect new_list(host, name) fails e and e.message == message
      expect host.send(Server.lists.rename(ports.id, Edit.of(ports.name, name))) fails e
        and e.message == message
    }

    _ = host.send(Server.lists.rename(ports.id, Edit.of(ports.name, "PORTS")))
    expect host.send(Server.lists.delete(Seen.of(ports))) fails e and e.code == "changed_elsewhere"
    host.send(Server.lists.delete(Seen.of(list_named(host, "PORTS"))))
    expect new_list(host, "Ports") != :list(ports.id)
  })
}

expect ListName.of("é".repeat(40)) is not none and ListName.of(each("é".repeat(41), " ")) is none

test "entries on different lists are unrelated, even if their names are the same" {
  play(() => {
    (host, ann) = (host_with_cast(), joined("ann"))
    ships = new_list(host, "Ships")
    names = Names { name: "Barnacle", nicknames: ["Pip"] }
    id = host.send(Server.entries.add(ships, names))
    expect host.send(Server.entries.add(ships, names)) fails e
      and e.message == "Barnacle is already on the list."
    expect ann.send(Server.entries.on_list(ships))[0].shared.is_empty()
    expect ann.send(Server.entries.try_answer(ships, "Pip")) == ["Barnacle"]
    expect ann.send(Server.entries.try_answer(ships, "Mara")).is_empty()

    _ = host.send(Server.entries.update(id, Edit.of(names, Names { name: "Mara Quill" })))
    expect names_on(ann, ships) == ["Mara Quill"]
    expect names_on(ann, :cast) == ["Barnacle", "Mara Quill", "Mira Quill", "Pip Tolliver"]
  })
}

test "only a host changes a list, and nobody changes one that's deleted" {
  play(() => {
    (host, ann) = (host_with_cast(), joined("ann"))
    (ships, names) = (new_list(host, "Ships"), Names { name: "Petrel" })
    (shown, id) = (list_named(ann, "Ships"), host.send(Server.entries.add(ships, names)))
    expect anonymous().send(Server.lists.all()) fails e and e.kind is :signed_out
    expect new_list(ann, "Mine") fails e and e.kind is :forbidden

    host.send(Server.lists.delete(Seen.of(shown)))
    expect ann.send(Server.lists.all()).is_empty()
    for (client, status) in [(ann, 403), (host, 404)] {
      expect [
        client.post_call(Server.lists.rename(shown.id, Edit.of(shown.name, "Boats"))),
        client.post_call(Server.lists.delete(Seen.of(shown))),
        client.post_call(Server.entries.add(ships, Names { name: "Tern" })),
        client.post_call(Server.entries.update(id, Edit.of(names, Names { name: "Tern" }))),
        client.post_call(Server.entries.remove(Seen.of(entries.Member { id, names }))),
      ].all(reply => reply.status() == status)
    }
  })
}
