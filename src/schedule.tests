import calls { ExportCall }
import server/scenarios { TestClient, wait }
import ./account { joined }
import ./drafts
import ./main { play }
import ./rounds
import ./helpers/clubs { host_with_cast }
import ./helpers/playing { open_round, posting, two_prompts }

with scenarios

fn postponing(client: TestClient, id: Str, delay: Duration) -> ExportCall<Moment> {
  :open(closes) = client.send(Server.rounds.one(id)).stage else panic("it isn't open")
  Server.schedule.move_closing(id, Edit.of(closes, closes + delay))
}

test "players see a posted round without its accepted answers, and it can't be rewritten" {
  play(() => {
    (host, ann) = (host_with_cast(), joined("ann"))
    (id, plan) = (open_round(host), two_prompts(host))
    expect host.send(Server.rounds.one(id)).plan == plan
    expect ann.send(Server.rounds.one(id)).plan == two_prompts(host, accepted: [])
    expect host.send(Server.drafts.save(id, Edit.of(plan, Plan { ..plan, title: "New" }))) fails e
      and e.message == "This round has already been posted."
    expect host.send(Server.drafts.delete(id, Seen.of(plan))) fails e and e.kind is :forbidden
  })
}

test "a round isn't posted with a bad closing time, or a lone prompt that accepts nothing" {
  play(() => {
    host = host_with_cast()
    id = host.send(Server.drafts.create(two_prompts(host, accepted: [])))
    for (open_for, message) in [
      (-1s, "That time has already passed."),
      (24h * 3650, "Choose a time within a year."),
      (1h, "Prompt 2 needs at least one accepted answer."),
    ] {
      expect host.send(posting(host, id, Clock.now() + open_for)) fails e and e.message == message
    }
  })
}

test "only a host can move the closing time, and only before it has passed" {
  play(() => {
    (host, ann) = (host_with_cast(), joined("ann"))
    id = open_round(host)
    expect ann.send(postponing(ann, id, 1h)) fails e and e.kind is :forbidden
    _ = host.send(postponing(host, id, 1h))
    wait(90m)
    too_late = postponing(host, id, 5h)
    wait(30m)
    expect host.send(too_late) fails e and e.message == "This round has closed."
  })
}

test "a draft isn't posted if it has changed since the host read it" {
  play(() => {
    host = host_with_cast()
    plan = two_prompts(host)
    id = host.send(Server.drafts.create(plan))
    late = posting(host, id)
    _ = host.send(Server.drafts.save(id, Edit.of(plan, Plan { ..plan, title: "Half done" })))
    expect host.send(late) fails e and e.code == "changed_elsewhere"
  })
}
