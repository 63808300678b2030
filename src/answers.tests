import calls { ExportCall }
import test_tabs { css }
import server/scenarios { TestClient, anonymous, kill, start, wait }
import ./account { joined }
import ./main { play }
import ./rounds
import ./schedule
import ./helpers/clubs { host_with_cast }
import ./helpers/playing { answer, answering, open_round, saved_answers }

with scenarios

test "each player reads only their own answers, which last through a restart" {
  play(() => {
    (host, ann, bo) = (host_with_cast(), joined("ann"), joined("bo"))
    id = open_round(host)
    answer(ann, id, ["Pip", "Mara"])
    kill()
    start([])
    expect saved_answers(ann, id) == ["Pip", "Mara"]
    expect saved_answers(bo, id) == ["", ""] and saved_answers(host, id) == ["", ""]
    expect anonymous().send(Server.answers.mine(id)) fails e and e.kind is :signed_out
  })
}

test "an answer can't be given, changed or cleared after the closing time" {
  play(() => {
    (ann, bo, id) = (joined("ann"), joined("bo"), open_round(host_with_cast()))
    answer(ann, id, ["Pip"])
    wait(1h)
    expect answer(bo, id, ["Pip"]) fails e and e.message == "This round has closed."
    expect answer(ann, id, [each("Mara", "")]) fails e and e.message == "This round has closed."
    expect saved_answers(ann, id) == ["Pip", ""]
  })
}

test "a zero-width space is no answer" {
  play(() => {
    (ann, id) = (joined("ann"), open_round(host_with_cast()))
    answer(ann, id, ["Pip"])
    answer(ann, id, ["\u{200b}", " \u{2060}"])
    expect saved_answers(ann, id) == ["", ""] and ann.send(Server.rounds.one(id)).players.is_empty()
  })
}

test "a host can't answer, and a player can't answer a prompt twice" {
  play(() => {
    (host, ann) = (host_with_cast(), joined("ann"))
    id = open_round(host)
    expect answer(host, id, ["Pip"]) fails e and e.message.starts_with("Hosts don't play")
    twice: List<Line> = [Line { prompt_id: 1, text: "Pip" }, Line { prompt_id: 1, text: "Pip" }]
    expect ann.send(
      Server.answers.save(id, Edit.of(ann.send(Server.answers.mine(id)), twice))
    ) fails e and e.message == "Those answers don't fit this round's prompts."
  })
}

test "a round can be taken back only while it has no answers, and a late answer is then refused"
    with test_tabs {
  play(() => {
    (host, ann) = (host_with_cast(), joined("ann"))
    id = open_round(host)
    answer(ann, id, ["Pip"])
    expect host.send(Server.schedule.take_back(id)) fails e
      and e.message.starts_with("Someone has answered")
    answer(ann, id, [" "])
    expect ann.send(Server.schedule.take_back(id)) fails e and e.kind is :forbidden

    (late, tab) = (answering(ann, id, ["Pip"]), host.open_tab("/rounds/{id}"))
    tab.click("Take back to edit")
    expect tab.is_visible("Post round")
    expect ann.send(late) fails e and e.message.contains("taken it back")
  })
}

// ## Through the page

test "a player answers, changes their mind, and sees who else has played" with test_tabs {
  play(() => {
    (ann, id) = (joined("ann"), open_round(host_with_cast()))
    answer(joined("bo"), id, ["Barnacle"])
    tab = ann.open_tab("/rounds/{id}")
    expect tab.is_visible("No answers yet") and tab.is_visible("1 fan has answered")
    tab.type("Name the best sidekick", "Pip")
    tab.click("Who's who")
    expect tab.is_visible("Mara, The Captain, Quill") and tab.is_visible("Not saved yet")
    tab.click("Save answers")
    expect tab.is_visible("1 of 2 saved") and tab.texts(css(".turnout .name")) == ["ann", "bo"]

    tab.type("Name the best sidekick", "a".repeat(61))
    tab.click("Save answers")
    expect tab.is_visible("Keep your answer to 60 characters.")
    tab.type("Name the best sidekick", "Mira")
    tab.type("Name someone who steered", "Mara")
    tab.click("Save answers")
    expect tab.is_visible("2 of 2 saved") and saved_answers(ann, id) == ["Mira", "Mara"]
  })
}

test "answers are saved whatever the network does" with test_tabs {
  play(() => {
    (ann, id) = (joined("ann"), open_round(host_with_cast()))
    tab = ann.open_tab("/rounds/{id}")
    tab.type("Name the best sidekick", "Pip")
    tab.set_network(each(:lost_request(1), :lost_reply(1), :repeat(5s)))
    tab.click("Save answers")
    wait(45s)
    expect tab.is_visible("1 of 2 saved") and saved_answers(ann, id) == ["Pip", ""]
  })
}

test "a save that arrives late doesn't undo a newer one" {
  play(() => {
    (ann, id) = (joined("ann"), open_round(host_with_cast()))
    late = answering(ann, id, ["Pip"])
    answer(ann, id, ["Mara"])
    expect ann.send(late) fails e and e.code == "changed_elsewhere"
  })
}
