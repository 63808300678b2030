import calls { Edit }
import test_tabs { css, open_tab }
import server/scenarios { wait }
import ./account { join_by_form, joined, signed_in }
import ./main { play }
import ./entries
import ./helpers/clubs { entry_on, list_named, new_list }
import ./helpers/screens { bars, rows_on, standings_on }

test "a host loads the sample once, and can post it as it is" with scenarios, test_tabs {
  play(() => {
    expect joined("ann").send(Server.sample.load()) fails e and e.kind is :forbidden
    host = signed_in("admin")
    tab = host.open_tab("/")
    tab.click("Try a sample series")
    tab.click("Post round")
    expect tab.is_visible("Open") and tab.count(css(".question")) == 7
    expect tab.texts(css(".source"))[4..]
      == ["Answered from “Lanternfall episodes”", "Answer with anything", "Answer with anything"]
    expect tab.is_visible("Accepted: Spyglass, Compass, and Logbook")
    episodes = entry.Source.list(list_named(host, "Lanternfall episodes").id)
    expect host.send(Server.entries.try_answer(episodes, "episod 2")) == ["A Mutiny of One"]
    expect host.send(Server.sample.load()) fails e and e.message == "This club already has a cast."
  })
}

test "the sample's Pip is found however “the” is joined on" with scenarios {
  play(() => {
    host = signed_in("admin")
    _ = host.send(Server.sample.load())
    answers: [entry.EntryName] = ["the pip", "the-pip", "ThePip", "the\u{a0}pip"]
    for answer in answers {
      expect host.send(Server.entries.try_answer(:cast, answer)) == ["Pip Tolliver"]
    }
  })
}

test "the sample adds nothing if its list's name is taken" with scenarios {
  play(() => {
    host = signed_in("admin")
    _ = new_list(host, "Lanternfall Episodes")
    expect host.send(Server.sample.load()) fails e
      and e.message == "There's already a list called “Lanternfall Episodes”."
    expect host.send(Server.entries.on_list(:cast)).is_empty()
  })
}

// README.md walks through this round, so keep the two in step.
test "a first round is played, ruled on and added up, and new names change no score"
    with scenarios, test_tabs {
  play(() => {
    host = signed_in("admin")
    desk = host.open_tab("/")
    desk.click("Try a sample series")
    desk.click("Post round")
    tab = open_tab("/", browser: "private")
    for (name, text) in [("Ann", "Pip"), ("Bo", "pip toliver"), ("Cy", "Mora"), ("Di", "Mara")] {
      join_by_form(tab, name)
      tab.click("Play now")
      tab.type("Name the best sidekick", text)
      tab.click("Save answers")
      tab.click("Account")
      tab.click("Sign out")
    }

    desk.click("Close now")
    desk.click("Close and reveal")
    expect bars(desk, 1) == ["2 | Pip Tolliver | +5 each", "1 | Mara Quill | No match"]
    expect desk.is_visible("Waiting for a ruling: Mara Quill or Mira Quill?")
    expect standings_on(desk) == ["1 | Ann | 5", "1 | Bo | 5", "3 | Cy | 0", "3 | Di | 0"]

    desk.click("Count “Mora” as Mara Quill")
    expect bars(desk, 1) == ["2 | Mara Quill | +5 each", "2 | Pip Tolliver | +5 each"]
    desk.click("Leaderboard")
    expect rows_on(desk, "tbody .name, tbody td:is(:nth-child(1), :nth-child(3))", 3)
      == ["1 | Ann | 5", "1 | Bo | 5", "1 | Cy | 5", "1 | Di | 5"]

    mara = entry_on(host, :cast, "Mara Quill")
    renamed = entries.Names { ..mara.names, name: "Mara Quille" }
    _ = host.send(Server.entries.update(mara.id, Edit.of(mara.names, renamed)))
    _ = host.send(Server.account.rename(Edit.of(host.send(Server.account.my_name()), "Rosa")))
    desk.back()
    wait(2s)
    expect bars(desk, 1) == ["2 | Mara Quille | +5 each", "2 | Pip Tolliver | +5 each"]
    expect desk.texts(css("#prompt-1 .answer"))
      == ["“Mara” Di", "“Mora” Cy", "“Pip” Ann", "“pip toliver” Bo"]
    expect standings_on(desk) == ["1 | Ann | 5", "1 | Bo | 5", "1 | Cy | 5", "1 | Di | 5"]
    expect desk.texts(css(".rulings p")) == ["Rosa counted “Mora” as Mara Quill."]
  })
}
