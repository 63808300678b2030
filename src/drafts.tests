import server/scenarios { TestClient }
import ./account { joined }
import ./cast { host_with_cast, member_named }
import ./main { play }
import ./round { Prompt }
import ./rounds

with scenarios

// Prompt 1 is a crowd prompt, and prompt 2 is a lone one.
pub fn two_prompts(host: TestClient, accepted: [Str] = ["Mara Quill", "Pip Tolliver"]) -> Plan {
  ids = accepted.map(name => member_named(host, name).id)
  Plan {
    title: "Week 1",
    prompts: [
      Prompt { id: 1, question: "Name the best sidekick" },
      Prompt { id: 2, question: "Name someone who steered", goal: :lone, accepted: ids },
    ],
  }
}

test "a player can't see, write or delete a draft" {
  play(() => {
    (host, ann) = (host_with_cast(), joined("ann"))
    plan = two_prompts(host)
    id = host.send(Server.drafts.create(plan))
    expect host.send(Server.rounds.list()).size == 1 and ann.send(Server.rounds.list()).is_empty()
    expect ann.send(Server.rounds.one(id)) fails e and e.kind is :not_found
    expect ann.send(Server.drafts.plan_of(id)) fails e and e.kind is :forbidden
    expect ann.send(Server.drafts.create(plan)) fails e and e.kind is :forbidden
    expect ann.send(Server.drafts.save(id, Edit.of(plan, plan))) fails e and e.kind is :forbidden
    expect ann.send(Server.drafts.delete(id, Seen.of(plan))) fails e and e.kind is :forbidden
  })
}

test "a screen that's out of date can't overwrite or delete a draft" {
  play(() => {
    host = host_with_cast()
    plan = two_prompts(host)
    id = host.send(Server.drafts.create(plan))
    _ = host.send(Server.drafts.save(id, Edit.of(plan, Plan { ..plan, title: "Finale" })))
    late_save = Server.drafts.save(id, Edit.of(plan, Plan { ..plan, title: "Pilot" }))
    expect host.send(late_save) fails e and e.code == "changed_elsewhere"
    expect host.send(Server.drafts.delete(id, Seen.of(plan))) fails e
      and e.code == "changed_elsewhere"
  })
}

test "a draft has each prompt once, and accepts only characters who are in the cast" {
  play(() => {
    host = host_with_cast()
    var plan = two_prompts(host)
    plan.prompts[1].accepted.push("nobody")
    id = host.send(Server.drafts.create(plan))
    expect host.send(Server.drafts.plan_of(id)) == two_prompts(host)

    plan.prompts[1].id = 1
    expect host.send(Server.drafts.create(plan)) fails e and e.message.contains("same prompt twice")
    expect host.send(Server.cast.remove(Seen.of(member_named(host, "Pip Tolliver")))) fails e
      and e.message == "They're an accepted answer in “Week 1”, which hasn't closed."
  })
}
