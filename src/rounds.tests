import test_tabs { css }
import server/scenarios { wait }
import ./account { joined, signed_in }
import ./closing
import ./drafts
import ./main { play }
import ./helpers/games { closed_game }
import ./helpers/playing { answer, open_round, two_prompts }
import ./helpers/screens { standings_on }

with scenarios, test_tabs

test "the first screen leads a player to the open round, and shows how they've done" {
  play(() => {
    game = closed_game()
    tab = game.ann.open_tab("/")
    expect tab.is_visible("No round is open right now.")
    expect tab.texts(css(".rounds a, .rounds .badge"))
      == ["Week 1", "Awaiting a ruling", "You scored 10"]
    expect standings_on(tab)[..2] == ["1 | ann | 10", "2 | bo | 5"]

    second = open_round(game.host, Plan { ..two_prompts(game.host), title: "Week 2" })
    answer(joined("flo"), second, ["Pip", "Pip"])
    wait(2s)
    expect tab.is_visible("1 fan has answered. You've answered 0 of 2.")
    tab.click("Play now")
    tab.type("Name the best sidekick", "Pip")
    tab.click("Save answers")
    tab.click("This week")
    expect tab.is_visible("2 fans have answered. You've answered 1 of 2.")
  })
}

test "a player who is outside the top five still sees their rank" {
  play(() => {
    (host, zoe) = (closed_game().host, joined("zoe"))
    id = open_round(host)
    answer(zoe, id, ["Pip"])
    answer(joined("flo"), id, ["Mara"])
    host.send(Server.closing.close_now(id))
    expect standings_on(zoe.open_tab("/"))[4..] == ["5 | ed | 0", "5 | zoe | 0"]
  })
}

test "the list of rounds says how many played each, and what you scored" {
  play(() => {
    _ = closed_game()
    tab = signed_in("bo").open_tab("/rounds")
    expect tab.is_visible("Closed Mar 1, 2027 · 5 players") and tab.is_visible("You scored 5")
  })
}

test "the first screen leads a host to the answers that wait" {
  play(() => {
    tab = closed_game().host.open_tab("/")
    tab.click("Rule on Week 1")
    expect tab.is_visible("Count “Mora” as Mara Quill")
  })
}

test "rounds are listed with drafts first, then those that close soonest, then the latest results" {
  play(() => {
    host = closed_game().host
    plan = two_prompts(host)
    _ = open_round(host, Plan { ..plan, title: "Brief" }, Clock.now() + 1m)
    _ = open_round(host, Plan { ..plan, title: "Later" }, Clock.now() + 9h)
    _ = open_round(host, Plan { ..plan, title: "Sooner" }, Clock.now() + 2h)
    _ = host.send(Server.drafts.create(Plan { ..plan, title: "Next" }))
    wait(2m)
    expect host.open_tab("/rounds").texts(css(".rounds a"))
      == ["Next", "Sooner", "Later", "Brief", "Week 1"]
  })
}
