import test_tabs { css }
import server/scenarios { TestClient, anonymous, wait }
import ./account { joined, signed_in }
import ./main { play }
import ./helpers/clubs { entry_on, host_with_cast }

with scenarios

test "a new club has no cast, and a visitor can't ask for it" with test_tabs {
  play(() => {
    expect joined("ann").open_tab("/cast").is_visible("Nobody is on the list yet.")
    expect anonymous().send(Server.entries.on_list(:cast)) fails e and e.kind is :signed_out
  })
}

test "an entry is sent under the name that an earlier release's open tab reads" {
  play(() => {
    expect host_with_cast().post_call(Server.entries.on_list(:cast)).contains(`"member":{"id":`)
  })
}

test "a host adds, edits and removes a character" with test_tabs {
  play(() => {
    tab = signed_in("admin").open_tab("/cast")
    tab.click("Add a character")
    tab.type("Name", "Pip")
    tab.type("Nicknames", "Squeak, Cabin Boy")
    tab.click("Save")
    expect tab.texts(css(".entry-cards .badge")) == ["Squeak", "Cabin Boy"]

    tab.click("Edit Pip")
    tab.type("Name", "Pip Tolliver")
    tab.type("Nicknames", "Pip,")
    tab.click("Save")
    expect tab.texts(css(".entry-cards h2")) == ["Pip Tolliver"]
    expect tab.texts(css(".entry-cards .badge")) == ["Squeak", "Cabin Boy", "Pip"]

    tab.click("Remove Pip Tolliver")
    tab.click("Remove")
    expect tab.is_visible("Nobody is on the list yet.")
  })
}

test "a repeated name and an overlong nickname are explained" with test_tabs {
  play(() => {
    tab = host_with_cast().open_tab("/cast")
    tab.click(each("Add a character", "Edit Pip Tolliver"))
    tab.type("Name", "the BARNACLE")
    tab.click("Save")
    expect tab.is_visible("Barnacle is already on the list.")
    tab.type("Nicknames", "{"a".repeat(61)},")
    tab.click("Save")
    expect tab.has_text(css("dialog"), "Enter a name of up to 60 characters.")
  })
}

test "a player reads the cast in order, and tries answers against it" with test_tabs {
  play(() => {
    _ = host_with_cast()
    tab = joined("ann").open_tab("/cast")
    expect tab.texts(css(".entry-cards h2"))
      == ["Barnacle", "Mara Quill", "Mira Quill", "Pip Tolliver"]
    expect tab.texts(css(".badge.warning")) == ["Quill (shared)", "Quill (shared)"]
    expect tab.texts(css("main button")) == ["Cast"]  // That's its tab.
    for (answer, verdict) in [
      ("the captian", "Counts as Mara Quill."),
      ("Mora", "Could be Mara Quill or Mira Quill, so the host would rule."),
      ("A seagull", "Nobody on the list. It would be a write-in."),
    ] {
      tab.type("Try an answer", answer)
      wait(1s)
      expect tab.texts(css("output")) == [verdict]
    }
  })
}

test "two characters can't have names that differ only in their spaces" {
  play(() => {
    host = signed_in("admin")
    _ = host.send(Server.entries.add(:cast, Names { name: "The Lamplighter" }))
    expect host.send(Server.entries.add(:cast, Names { name: "TheLamplighter" })) fails e
      and e.message == "The Lamplighter is already on the list."
  })
}

test "the server doesn't let a player change the cast" {
  play(() => {
    (pip, ann) = (entry_on(host_with_cast(), :cast, "Pip Tolliver"), joined("ann"))
    renaming = Edit.of(pip.names, Names { name: "Ann" })
    expect ann.send(Server.entries.add(:cast, Names { name: "Ann" })) fails e
      and e.kind is :forbidden
    expect ann.send(Server.entries.update(pip.id, renaming)) fails e and e.kind is :forbidden
    expect ann.send(Server.entries.remove(Seen.of(pip))) fails e and e.kind is :forbidden
  })
}

test "a screen that's out of date can't undo an edit to a character" {
  play(() => {
    host = host_with_cast()
    pip = entry_on(host, :cast, "Pip Tolliver")
    _ = host.send(Server.entries.update(pip.id, Edit.of(pip.names, Names { name: "Philip" })))
    late_edit = Server.entries.update(pip.id, Edit.of(pip.names, Names { name: "Pippin" }))
    expect host.send(late_edit) fails e and e.code == "changed_elsewhere"
    expect host.send(Server.entries.remove(Seen.of(pip))) fails e and e.code == "changed_elsewhere"
  })
}

test "a character's nicknames are still there after a reload" with test_tabs {
  play(() => {
    tab = host_with_cast().open_tab("/cast")
    button = each("Add a character", "Edit Barnacle")
    tab.click(button)
    tab.type("Name", "Gus")
    tab.type("Nicknames", "Cookie, Hal,")
    tab.reload()
    tab.click(button)
    expect tab.value("Name") == "Gus"
    tab.click("Save")
    expect tab.is_visible("Cookie") and tab.is_visible("Hal")
  })
}
