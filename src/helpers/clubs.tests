// Gives a scene's club its lists, and reads them back.
import calls { Seen }
import server/scenarios { TestClient }
import ../account { signed_in }
import ../drafts
import ../entries { Names, ShownEntry }
import ../entry { ListName, Source }
import ../lists { ShownList }
import ../rounds
import ../sample

// Signs the admin in, and adds four characters. "Mora" is one typo from each of the twins.
pub fn host_with_cast() -> TestClient {
  host = signed_in("admin")
  for names in [
    Names { name: "Mara Quill", nicknames: ["Mara", "The Captain", "Quill"] },
    Names { name: "Mira Quill", nicknames: ["Mira", "Quill"] },
    Names { name: "Pip Tolliver", nicknames: ["Pip"] },
    Names { name: "Barnacle" },
  ] {
    _ = host.send(Server.entries.add(:cast, names))
  }

  host
}

pub fn host_with_sample() -> TestClient {
  host = signed_in("admin")
  _ = host.send(Server.sample.load())
  host
}

// The sample's draft accepts every character, which stops them from being removed.
pub fn delete_sample_draft(host: TestClient) {
  draft = host.send(Server.rounds.list()).first_where(it => it.stage is :draft)
  id = draft?.id else panic("the sample has a draft")
  host.send(Server.drafts.delete(id, Seen.of(host.send(Server.drafts.plan_of(id)))))
}

pub fn new_list(host: TestClient, name: ListName) -> Source {
  :list(host.send(Server.lists.create(name)))
}

pub fn new_ports(host: TestClient) -> Source {
  ports = new_list(host, "Ports")
  host.send(Server.entries.paste(ports, """
    Gull Rock | The Rock
    Barnacle Bay | Barnacle
    North Light | The Light
    South Light | The Light
    """))
  ports
}

pub fn list_named(client: TestClient, name: Str) -> ShownList {
  client.send(Server.lists.all()).first_where(it => it.name == name) else panic("no such list")
}

pub fn names_on(client: TestClient, list: Source) -> List<Text> {
  client.send(Server.entries.on_list(list)).map(it => Text(it.entry.names.name))
}

pub fn entry_on(client: TestClient, list: Source, name: Str) -> ShownEntry {
  shown = client.send(Server.entries.on_list(list)).map(listed => copy listed.entry)
  shown.first_where(it => it.names.name == name) else panic("not on the list")
}
