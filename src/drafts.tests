import test_tabs { css }
import server/scenarios { TestClient, wait }
import ./account { joined, sign_in_by_form }
import ./entries
import ./lists
import ./main { play }
import ./round { Prompt }
import ./rounds
import ./helpers/clubs { entry_on, host_with_cast, list_named, new_ports }
import ./helpers/playing { two_prompts }

with scenarios

test "a player can't see, write or delete a draft" {
  play(() => {
    (host, ann) = (host_with_cast(), joined("ann"))
    plan = two_prompts(host)
    id = host.send(Server.drafts.create(plan))
    expect host.send(Server.rounds.list()).size == 1 and ann.send(Server.rounds.list()).is_empty()
    expect ann.send(Server.rounds.one(id)) fails e and e.kind is :not_found
    expect ann.send(Server.drafts.plan_of(id)) fails e and e.kind is :forbidden
    expect ann.send(Server.drafts.create(plan)) fails e and e.kind is :forbidden
    expect ann.send(Server.drafts.save(id, Edit.of(plan, plan))) fails e and e.kind is :forbidden
    expect ann.send(Server.drafts.delete(id, Seen.of(plan))) fails e and e.kind is :forbidden
  })
}

test "a screen that's out of date can't overwrite or delete a draft" {
  play(() => {
    host = host_with_cast()
    plan = two_prompts(host)
    id = host.send(Server.drafts.create(plan))
    _ = host.send(Server.drafts.save(id, Edit.of(plan, Plan { ..plan, title: "Finale" })))
    late_save = Server.drafts.save(id, Edit.of(plan, Plan { ..plan, title: "Pilot" }))
    expect host.send(late_save) fails e and e.code == "changed_elsewhere"
    expect host.send(Server.drafts.delete(id, Seen.of(plan))) fails e
      and e.code == "changed_elsewhere"
  })
}

test "a draft has each prompt once, and accepts only characters who are in the cast" {
  play(() => {
    host = host_with_cast()
    var plan = two_prompts(host)
    plan.prompts[1].accepted.push("nobody")
    id = host.send(Server.drafts.create(plan))
    expect host.send(Server.drafts.plan_of(id)) == two_prompts(host)

    plan.prompts[1].id = 1
    expect host.send(Server.drafts.create(plan)) fails e and e.message.contains("same prompt twice")
    expect host.send(Server.entries.remove(Seen.of(entry_on(host, :cast, "Pip Tolliver")))) fails e
      and e.message == "They're an accepted answer in “Week 1”, which hasn't closed."
  })
}

// ## Through the page

test "a host writes a round, posts it and moves its closing time" with test_tabs {
  play(() => {
    tab = host_with_cast().open_tab("/rounds")
    expect tab.is_visible("No round has been posted yet.")
    tab.click("New round")
    tab.type("Prompt 1", "Name the best sidekick")
    tab.click("Add a prompt")
    tab.click("Save draft")
    expect tab.is_visible("Enter a prompt of up to 200 characters.")
    tab.type("Prompt 2", "Name a twin")
    tab.type("Goal of prompt 2", "Right and alone")
    for name in ["mara", "mira"] {
      tab.type("Accepted answers for prompt 2", name)
      tab.press("enter")
    }

    tab.click("Save draft")
    expect tab.texts(css("h1, .question")) == ["Week 1", "Name the best sidekick", "Name a twin"]
    expect tab.is_visible("Accepted: Mara Quill and Mira Quill")

    tab.click("Post round")
    expect tab.has_text(css("hgroup"), "Closes Mar 8, 2027, 8:00 PM")
    tab.type("Closing time", "2027-03-05T18:30")
    tab.click("Save time")
    expect tab.has_text(css("hgroup"), "Closes Mar 5, 2027, 6:30 PM (in 4 days)")
  })
}

test "changing what a prompt is answered from clears its accepted answers" with test_tabs {
  play(() => {
    host = host_with_cast()
    _ = new_ports(host)
    id = host.send(Server.drafts.create(two_prompts(host, accepted: ["Pip Tolliver"])))
    tab = host.open_tab("/rounds/{id}/edit")
    expect tab.count(css(".chip")) == 1
    for choice in ["Ports", "Cast", "Ports"] {
      tab.type("Prompt 2 is answered from", choice)
      expect tab.count(css(".chip")) == 0
    }

    if each(false, true) { tab.reload() }
    tab.click("Save draft")
    expect tab.texts(css(".source")) == ["Answered from the cast", "Answered from “Ports”"]
    expect tab.is_visible("No answer is accepted yet.")
    tab.click("Post round")
    expect tab.is_visible("Prompt 2 needs at least one accepted answer.")

    tab.click("Edit draft")
    tab.type("Accepted answers for prompt 2", "pip")
    expect tab.is_visible("Nothing on the list has that name.")
    tab.type("Accepted answers for prompt 2", "barnacle")
    tab.press("enter")
    tab.click("Save draft")
    tab.click("Post round")
    expect tab.is_visible("Accepted: Barnacle Bay") and tab.is_visible("Close now")
  })
}

test "a host whose list is deleted while they write is told, and can choose another"
    with test_tabs {
  play(() => {
    host = host_with_cast()
    _ = new_ports(host)
    tab = host.open_tab("/rounds/new")
    tab.type("Prompt 1", "Name a port")
    tab.type("Goal of prompt 1", "Right and alone")
    tab.type("Prompt 1 is answered from", "Ports")
    host.send(Server.lists.delete(Seen.of(list_named(host, "Ports"))))
    wait(2s)
    tab.click("Save draft")
    expect tab.is_visible("The list for prompt 1 has been deleted.")
    tab.type("Prompt 1 is answered from", "Cast")
    tab.click("Save draft")
    expect tab.texts(css(".question")) == ["Name a port"]
  })
}

test "a host reorders a draft's prompts, removes one, and deletes the draft" with test_tabs {
  play(() => {
    host = host_with_cast()
    tab = host.open_tab("/rounds/{host.send(Server.drafts.create(two_prompts(host)))}")
    tab.click("Edit draft")
    tab.press_in("Move Prompt 2", "space")
    tab.press("up")
    tab.press("space")
    tab.click("Save draft")
    expect tab.texts(css(".question")) == ["Name someone who steered", "Name the best sidekick"]

    tab.click("Edit draft")
    tab.click("Remove prompt 1")
    tab.click("Save draft")
    expect tab.texts(css(".question")) == ["Name the best sidekick"]

    tab.click("Delete draft")
    tab.click("Delete")
    expect tab.is_visible("No round has been posted yet.")
  })
}

test "a round that's being written is still there after a reload, or a visit to the cast"
    with test_tabs {
  play(() => {
    host = host_with_cast()
    saved_id = host.send(Server.drafts.create(Plan {
      title: "Week 1",
      prompts: [Prompt { id: 1, question: "Who?" }],
    }))

    tab = host.open_tab(if each(true, false) { "/rounds/new" } else { "/rounds/{saved_id}/edit" })
    tab.type("Prompt 1", "Name the best sidekick")
    tab.click("Add a prompt")
    tab.type("Prompt 2", "Name a twin")
    tab.type("Goal of prompt 2", "Right and alone")
    tab.type("Accepted answers for prompt 2", "mara")
    tab.press("enter")
    if each(true, false) {
      tab.reload()
    } else {
      tab.click("Cast & lists")
      tab.back()
    }

    expect tab.value("Prompt 1") == "Name the best sidekick"
    tab.click("Save draft")
    expect tab.texts(css(".question")) == ["Name the best sidekick", "Name a twin"]
    expect tab.is_visible("Accepted: Mara Quill")
  })
}

test "a round that's being written is forgotten once it's saved or canceled, or its host signs out"
    with test_tabs {
  play(() => {
    tab = host_with_cast().open_tab("/rounds/new")
    tab.type("Prompt 1", "Name the best sidekick")
    button = each("Save draft", "Cancel", "Sign out")
    if button == "Sign out" { tab.click("Account") }
    tab.click(button)
    if button == "Sign out" { sign_in_by_form(tab, "admin", "a-password") }
    tab.visit("/rounds/new")
    expect tab.value("Prompt 1") == "" and not tab.screen().contains("Name the best sidekick")
  })
}

test "a host can still read what they were writing if another deletes the draft" with test_tabs {
  play(() => {
    host = host_with_cast()
    plan = two_prompts(host)
    id = host.send(Server.drafts.create(plan))
    tab = host.open_tab("/rounds/{id}/edit")
    tab.type("Prompt 1", "Name the best villain")
    host.send(Server.drafts.delete(id, Seen.of(plan)))
    tab.reload()
    expect tab.is_visible("Go to this week's game") and tab.is_visible("Name the best villain")
  })
}
