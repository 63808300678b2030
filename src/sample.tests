import test_tabs { css }
import server/scenarios
import ./account { joined, signed_in }
import ./main { play }
import ./entries
import ./helpers/clubs { list_named, new_list }

test "a host loads the sample once, and can post it as it is" with scenarios, test_tabs {
  play(() => {
    expect joined("ann").send(Server.sample.load()) fails e and e.kind is :forbidden
    host = signed_in("admin")
    tab = host.open_tab("/")
    tab.click("Try a sample series")
    tab.click("Post round")
    expect tab.is_visible("Open") and tab.count(css(".question")) == 7
    expect tab.texts(css(".source"))[4..]
      == ["Answered from “Lanternfall episodes”", "Answer with anything", "Answer with anything"]
    expect tab.is_visible("Accepted: Spyglass, Compass, and Logbook")
    episodes = entry.Source.list(list_named(host, "Lanternfall episodes").id)
    expect host.send(Server.entries.try_answer(episodes, "episod 2")) == ["A Mutiny of One"]
    expect host.send(Server.sample.load()) fails e and e.message == "This club already has a cast."
  })
}

test "the sample's Pip is found however “the” is joined on" with scenarios {
  play(() => {
    host = signed_in("admin")
    _ = host.send(Server.sample.load())
    answers: [entry.EntryName] = ["the pip", "the-pip", "ThePip", "the\u{a0}pip"]
    for answer in answers {
      expect host.send(Server.entries.try_answer(:cast, answer)) == ["Pip Tolliver"]
    }
  })
}

test "the sample adds nothing if its list's name is taken" with scenarios {
  play(() => {
    host = signed_in("admin")
    _ = new_list(host, "Lanternfall Episodes")
    expect host.send(Server.sample.load()) fails e
      and e.message == "There's already a list called “Lanternfall Episodes”."
    expect host.send(Server.entries.on_list(:cast)).is_empty()
  })
}
