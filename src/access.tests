import server/access_test { Customer }
import server/scenarios { anonymous }
import server/two_worlds
import ./account { joined, signed_in }
import ./answers { answer, answering }
import ./cast { host_with_cast }
import ./drafts { two_prompts }
import ./main { play }
import ./people { invited }
import ./round { AnswerText, Plan, Prompt }
import ./rounds
import ./schedule { open_round, posting }

// This fails if a user can see or change what's another's, or use what's only for staff. It finds
// each export by itself, so keep it as the app grows. If the app is meant to share
// something, list that here.
test "each route keeps users apart" with scenarios {
  set_time_limit(5m)
  access_test.run(play, set_up_users, [
    :shared("/_calls/account/join"),
    :shared("/_calls/reset/*"),
    :shared("/_calls/cast/list"),
    :shared("/_calls/cast/try_answer"),
    :shared("/_calls/rounds/*"),
    :shared_input("/_calls/answers/*", "id"),
    :shared("/_calls/results/*"),
    :shared("/_calls/rulings/of_round"),
    :shared("/_calls/leaderboard/*"),
  ])
}

// The test above lets a `:shared` route send anything. This one plays a scene twice, changing only
// a secret, and fails if any route then sends an outsider something different. Copy it for each
// thing that your app hides, such as a private title or a bid.
test "only hosts can tell what a player's email address is" with scenarios {
  set_time_limit(5m)
  two_worlds.run(play, worlds => {
    (admin, (bo, _)) = (signed_in("admin"), invited("bo"))
    _ = worlds.secretly_either(
      owner: admin,
      outsiders: [bo, anonymous()],
      () => admin.post_call(Server.people.invite("Ann", "ann@example.com", :player)),
      () => admin.post_call(Server.people.invite("Ann", "amy@example.com", :player)),
    )
  })
}

test "a player can't tell what a draft says" with scenarios {
  set_time_limit(5m)
  two_worlds.run(play, worlds => {
    (host, bo) = (host_with_cast(), joined("bo"))
    plan = two_prompts(host)
    _ = worlds.secretly_either(
      owner: host,
      outsiders: [bo, anonymous()],
      () => host.post_call(Server.drafts.create(plan)),
      () => host.post_call(Server.drafts.create(Plan {
        title: "Finale",
        prompts: [plan.prompts[1]],
      })),
    )
  })
}

test "a player can't tell which answers an open round accepts" with scenarios {
  set_time_limit(5m)
  two_worlds.run(play, worlds => {
    (host, bo) = (host_with_cast(), joined("bo"))
    (plan, other_plan) = (two_prompts(host), two_prompts(host, accepted: ["Barnacle"]))
    _ = worlds.secretly_either(
      owner: host,
      outsiders: [bo, anonymous()],
      () => host.post_call(posting(host, host.send(Server.drafts.create(plan)))),
      () => host.post_call(posting(host, host.send(Server.drafts.create(other_plan)))),
    )
    answer(bo, bo.send(Server.rounds.list())[0].id, "Pip", "Barnacle")
  })
}

// Closing the round is meant to tell them. closing.tests shows that only a host can do that.
test "neither another player nor a host can tell what someone has answered in an open round"
    with scenarios {
  set_time_limit(5m)
  two_worlds.run(
    play,
    worlds => {
      (host, ann, bo) = (host_with_cast(), joined("ann"), joined("bo"))
      id = open_round(host)
      _ = worlds.secretly_either(
        owner: ann,
        outsiders: [copy bo, host, anonymous()],
        () => ann.post_call(answering(ann, id, "Pip", "Mara")),
        () => ann.post_call(answering(ann, id, "Mora")),
      )
      answer(bo, id, "Pip", "Mara")
    },
    except: ["POST /_calls/closing/close_now"],
  )
}

// List what a lower role may use after `except`, so that a route that's added later is refused too.
const only_for_admins = """
  /_calls/people/* except /_calls/people/list /_calls/people/invite /_calls/people/withdraw
  /_calls/people/set_disabled
  """

const only_for_hosts = """
  /_calls/people/* /_calls/drafts/* /_calls/schedule/* /_calls/closing/* /_calls/cast/*
  /_calls/rulings/* /_calls/sample/*
  except /_calls/rulings/of_round /_calls/cast/list /_calls/cast/try_answer
  """

// This is called for each of two users, on one server. If the test can't make an export work, it
// prints a line to add here, and a release waits for that.
fn set_up_users(name: Str) -> Customer {
  (user, signed_out, admin) = (joined(name), joined("old-{name}"), signed_in("admin"))
  expect signed_out.post("/_calls/sign_out", "").status() == 204
  ((host, _), (leaver, leaver_id)) = (invited("host-{name}", :host), invited("left-{name}", :host))
  plan = Plan {
    title: "Week 1",
    prompts: [Prompt { id: 1, question: "Who?" }, Prompt { id: 2, question: "Why?" }],
  }

  id = admin.send(Server.drafts.create(plan))
  admin.send(posting(admin, id, 24h))
  answer(user, id, AnswerText.of("{name}'s answer") else panic("that's too long"))
  Customer {
    people: [user],
    staff: [copy admin, copy host],  // They may see every user's data.
    staff_only: [only_for_hosts],
    refused: [(signed_out, "/_calls/account/my_name"), (host, only_for_admins)],
    leavers: [(leaver, admin.new_call(Server.people.set_disabled(leaver_id, true)))],
  }
}
