import test_tabs { BrowserTab, css }
import server/scenarios { becomes_true, wait }
import ./account { joined, signed_in }
import ./closing
import ./main { play }
import ./helpers/clubs { host_with_cast }
import ./helpers/games { answered_game, closed_game }
import ./helpers/playing { answer, open_round }
import ./helpers/screens { bars, standings_on }

with scenarios, test_tabs

test "the results show each group, who was in it, and what it scored" {
  play(() => {
    game = closed_game()
    tab = game.ann.open_tab("/rounds/{game.id}")
    expect bars(tab, 1) == ["2 | Mara Quill | +5 each", "2 | Pip Tolliver | +5 each"]
    expect tab.texts(css("#prompt-1 .answer"))
      == ["“Mora” ed", "“Captain” di", "“Mara” cy", "“Pip” You", "“pip toliver” bo"]
    expect tab.is_visible("Waiting for a ruling: Mara Quill or Mira Quill?")
    expect bars(tab, 2) == [
      "1 | Mara Quill | +5",
      "2 | Pip Tolliver | Right, but not alone",
      "1 | Barnacle | Not accepted",
      "1 | Skipper | Not accepted",
    ]
    expect tab.is_visible("“Pip” bo, cy")
    expect tab.attribute(css("#prompt-2 .scored .fill"), "style")?.contains("50%") == true
    expect tab.attribute(css("#prompt-2 li:nth-child(2) .fill"), "style")?.contains("100%") == true
  })
}

test "the results say who leads, how you did, and that scores may change" {
  play(() => {
    game = closed_game()
    tab = game.ann.open_tab("/rounds/{game.id}")
    expect tab.is_visible("ann is in the lead")
    expect tab.is_visible("You scored 10 points, which puts you 1st of 5.")
    bos_tab = signed_in("bo").open_tab("/rounds/{game.id}")
    expect bos_tab.is_visible("You scored 5 points, which puts you 2nd of 5.")
    expect tab.is_visible("1 answer is waiting for the host's ruling, so scores may change.")
    expect standings_on(tab)
      == ["1 | ann | 10", "2 | bo | 5", "2 | cy | 5", "2 | di | 5", "5 | ed | 0"]
  })
}

test "an open answer sheet turns into the results at closing" {
  play(() => {
    game = answered_game()
    wait(59m)
    tab = game.ann.open_tab("/rounds/{game.id}")
    expect tab.is_visible("Save answers")
    expect becomes_true(2m, () => tab.is_visible("ann is in the lead"))
    expect not tab.is_visible("Save answers")
  })
}

test "a host closes a round that nobody has answered" {
  play(() => {
    host = host_with_cast()
    tab = host.open_tab("/rounds/{open_round(host)}")
    tab.click("Close now")
    tab.click("Close and reveal")
    expect tab.is_visible("Nobody has scored") and tab.is_visible("Nobody answered this one.")
    expect tab.is_visible("Nobody thought of Mara Quill or Pip Tolliver.")
  })
}

test "a player whose save arrives just after closing is told" {
  play(() => {
    game = answered_game()
    tab = game.ann.open_tab("/rounds/{game.id}")
    tab.type("Name the best sidekick", "Barnacle")
    tab.set_network(:late_request(2s))
    tab.click("Save answers")
    game.host.send(Server.closing.close_now(game.id))
    expect becomes_true(20s, () => tab.has_text(css("body"), "This round has closed."))
    expect becomes_true(20s, () => tab.is_visible("“Pip” You"))
  })
}

test "nobody wins a round in which nobody scored" {
  play(() => {
    (host, ann) = (host_with_cast(), joined("ann"))
    id = open_round(host)
    answer(ann, id, ["Pip"])
    host.send(Server.closing.close_now(id))
    tab = ann.open_tab("/rounds/{id}")
    expect tab.is_visible("Nobody has scored") and bars(tab, 1) == ["1 | Pip Tolliver | No match"]
  })
}
