import calls { Edit, Seen }
import server/access_test { Customer }
import server/scenarios { TestClient, anonymous, checkpoint }
import server/two_worlds
import ./account { joined, mailed_code, signed_in }
import ./board { Group }
import ./entries
import ./closing
import ./drafts
import ./main { play }
import ./people { invited }
import ./results { GroupResult, Spelled }
import ./round { AnswerText, Plan, Prompt }
import ./rounds
import ./rulings
import ./schedule
import ./sample
import ./reset
import ./unmatched
import ./helpers/clubs { delete_sample_draft, host_with_cast, host_with_sample }
import ./helpers/games { Game, accepting, moving }
import ./helpers/playing { answer, answering, cabin, open_round, posting, two_prompts }

const needing_no_cast = Plan {
  title: "Week 1",
  prompts: [Prompt { id: 1, question: "Who?" }, Prompt { id: 2, question: "Why?" }],
}

// This fails if a user can see or change what's another's, or use what's only for staff. It finds
// each export by itself, so keep it as the app grows. If the app is meant to share
// something, list that here.
test "each route keeps users apart" with scenarios {
  set_time_limit(5m)
  access_test.run(play, set_up_users, [
    :shared("/_calls/account/join"),
    :shared("/_calls/reset/*"),
    :shared("/_calls/entries/on_list"),
    :shared("/_calls/entries/try_answer"),
    :shared("/_calls/lists/all"),
    :shared("/_calls/rounds/*"),
    :shared_input("/_calls/answers/*", "id"),
    :shared("/_calls/results/*"),
    :shared("/_calls/rulings/of_round"),
    :shared("/_calls/leaderboard/*"),
  ])
}

// The test above lets a `:shared` route send anything. This one plays a scene twice, changing only
// a secret, and fails if any route then sends an outsider something different. Copy it for each
// thing that your app hides, such as a private title or a bid.
test "only hosts can tell what a player's email address is" with scenarios {
  set_time_limit(5m)
  two_worlds.run(play, worlds => {
    (admin, (bo, _)) = (signed_in("admin"), invited("bo"))
    _ = worlds.secretly_either(
      owner: admin,
      outsiders: [copy bo, anonymous()],
      () => admin.post_call(Server.people.invite("Ann", "ann@example.com", :player)),
      () => admin.post_call(Server.people.invite("Ann", "amy@example.com", :player)),
    )
    id = open_round(admin, needing_no_cast, Clock.now() + 24h)
    answer(bo, id, ["ann@example.com"])
    pry([bo, anonymous()], id)
  })
}

test "a player can't tell what a draft says" with scenarios {
  set_time_limit(5m)
  two_worlds.run(play, worlds => {
    (host, bo) = (host_with_cast(), joined("bo"))
    plan = two_prompts(host)
    _ = worlds.secretly_either(
      owner: host,
      outsiders: [copy bo, anonymous()],
      () => host.post_call(Server.drafts.create(plan)),
      () => host.post_call(Server.drafts.create(Plan {
        title: "Finale",
        prompts: [plan.prompts[1]],
      })),
    )
    id = copy host.send(Server.rounds.list())[0].id
    for outsider in [copy bo, anonymous()] { _ = outsider.post_call(Server.closing.close_now(id)) }
    pry([bo, anonymous()], id)
  })
}

test "a player can't tell which answers an open round accepts" with scenarios {
  set_time_limit(5m)
  two_worlds.run(play, worlds => {
    (host, bo) = (host_with_cast(), joined("bo"))
    (plan, other_plan) = (two_prompts(host), two_prompts(host, accepted: ["Barnacle"]))
    _ = worlds.secretly_either(
      owner: host,
      outsiders: [copy bo, anonymous()],
      () => host.post_call(posting(host, host.send(Server.drafts.create(plan)))),
      () => host.post_call(posting(host, host.send(Server.drafts.create(other_plan)))),
    )
    id = copy bo.send(Server.rounds.list())[0].id
    answer(bo, id, ["Pip", "Barnacle"])
    pry([bo, anonymous()], id)
  })
}

test "a player can't tell which answers a host typed, or how many" with scenarios {
  set_time_limit(5m)
  two_worlds.run(play, worlds => {
    (host, bo) = (host_with_cast(), joined("bo"))
    plans = [cabin(), cabin("Hammock")].map(prompt => Plan {
      title: "Week 1",
      prompts: [prompt, Prompt { id: 2, question: "Who?" }],
    })

    _ = worlds.secretly_either(
      owner: host,
      outsiders: [copy bo, anonymous()],
      () => host.post_call(posting(host, host.send(Server.drafts.create(plans[0])))),
      () => host.post_call(posting(host, host.send(Server.drafts.create(plans[1])))),
    )
    id = copy bo.send(Server.rounds.list())[0].id
    answer(bo, id, ["Compass", "Hammock"])
    pry([bo, anonymous()], id)
  })
}

// Closing the round is meant to tell them. closing.tests shows that only a host can do that.
test "neither another player nor a host can tell what someone has answered in an open round"
    with scenarios {
  set_time_limit(5m)

  // A lone prompt needs a cast, and the sample only loads without one.
  has_cast = each(true, false)
  two_worlds.run(
    play,
    worlds => {
      (host, ann, bo) = (host_with_sample(), joined("ann"), joined("bo"))
      delete_sample_draft(host)
      earlier = Game { host, ann, id: open_round(host) }
      answer(ann, earlier.id, ["Pip", "Mara"])
      host.send(Server.closing.close_now(earlier.id))
      if not has_cast { remove_cast(host) }

      id = if has_cast {
        open_round(host)
      } else {
        open_round(host, needing_no_cast, Clock.now() + 24h)
      }

      _ = worlds.secretly_either(
        owner: ann,
        outsiders: [copy bo, copy host, anonymous()],
        () => ann.post_call(answering(ann, id, ["Pip", "Mara"])),
        () => ann.post_call(answering(ann, id, ["Mora"])),
      )
      answer(bo, id, ["Pip", "Mara"])
      host.send(moving(earlier, 0, "Pip", none))
      host.send(accepting(earlier, 1, "Mara Quill", false))
      pry([bo, host, anonymous()], id)
    },
    except: ["POST /_calls/closing/close_now"],
  )
}

fn remove_cast(host: TestClient) {
  for listed in host.send(Server.entries.on_list(:cast)) {
    host.send(Server.entries.remove(Seen.of(listed.entry)))
  }
}

// Has each outsider send the calls whose arguments two_worlds can't make up. Those that take a
// round are aimed at this one, and guess that Pip is one of its answers.
fn pry(outsiders: [TestClient], id: Str) {
  (admin, _) = (signed_in("admin"), joined("forgetful"))
  closes = if admin.send(Server.rounds.one(id)).stage is :open(at) { at } else { Clock.now() }
  listed = admin.send(Server.entries.on_list(:cast))
    .first_where(it => it.entry.names.name == "Pip Tolliver")
  group = Group.entry(listed?.entry.id else "pip")
  spelled = Spelled { spelling: "pip", text: "Pip", place: :grouped(group), players: [] }
  shown = GroupResult {
    group,
    name: "Pip Tolliver",
    size: 1,
    points: 5,
    is_accepted: true,
    answers: [spelled],
  }

  for outsider in outsiders {
    _ = outsider.post_call(Server.rulings.regroup(id, 0, Seen.of(spelled), none))
    _ = outsider.post_call(Server.rulings.set_accepted(id, 1, Seen.of(shown), false))
    _ = outsider.post_call(Server.schedule.move_closing(id, Edit.of(closes, closes + 1h)))
    _ = outsider.post_call(Server.rulings.entries_for(id, 0))
    _ = outsider.post_call(Server.sample.load())
    _ = outsider.post_call(Server.unmatched.add_nickname(listed?.entry.id else "pip", "Compass"))
    for list in [entry.Source.cast, :anything, :list(id)] {
      _ = outsider.post_call(Server.entries.on_list(list))
      _ = outsider.post_call(Server.unmatched.on_list(list))
      guesses: [entry.EntryName] = ["Pip", "Mora", "Compass"]
      for guess in guesses {
        _ = outsider.post_call(Server.entries.try_answer(list, guess))
      }
    }

    // The link is for a spare account, since an outsider's own would sign them out.
    since = checkpoint()
    outsider.send(Server.reset.send_link("forgetful@example.com"))
    outsider.send(Server.reset.set_password(mailed_code("forgetful", since), "another-password"))
  }
}

// List what a lower role may use after `except`, so that a route that's added later is refused too.
const only_for_admins = """
  /_calls/people/* except /_calls/people/list /_calls/people/invite /_calls/people/withdraw
  /_calls/people/set_disabled
  """

const only_for_hosts = """
  /_calls/people/* /_calls/drafts/* /_calls/schedule/* /_calls/closing/* /_calls/entries/*
  /_calls/lists/* /_calls/rulings/* /_calls/sample/* /_calls/unmatched/*
  except /_calls/rulings/of_round /_calls/entries/on_list /_calls/entries/try_answer /_calls/lists/all
  """

// This is called for each of two users, on one server. If the test can't make an export work, it
// prints a line to add here, and a release waits for that.
fn set_up_users(name: Str) -> Customer {
  (user, signed_out, admin) = (joined(name), joined("old-{name}"), signed_in("admin"))
  expect signed_out.post("/_calls/sign_out", "").status() == 204
  ((host, _), (leaver, leaver_id)) = (invited("host-{name}", :host), invited("left-{name}", :host))
  id = open_round(admin, needing_no_cast, Clock.now() + 24h)
  answer(user, id, [AnswerText.of("{name}'s answer") else panic("that's too long")])
  Customer {
    people: [user],
    staff: [copy admin, copy host],  // They may see every user's data.
    staff_only: [only_for_hosts],
    refused: [(signed_out, "/_calls/account/my_name"), (host, only_for_admins)],
    leavers: [(leaver, admin.new_call(Server.people.set_disabled(leaver_id, true)))],
  }
}
