// Scenes run the real main on a simulated network, disk and clock. closing.tests has examples.
import test_tabs { css }
import server/scenarios { TestClient, anonymous, checkpoint, wait }
import ./account { joined, mailed_code, signed_in }  // `joined` is for stet eval
import ./reset
import ./rounds
import ./unmatched
import ./helpers/games { Game, counting_as }
import ./helpers/playing { saved_answers }
import ./helpers/screens { bars, standings_on }

// Starts the server and runs a scene. Put any settings that the server needs here, as in "LIMIT=5".
pub fn play(scene: fn()) { play_on([], scene) }

// The same, on a disk that starts with these files.
pub fn play_on(files: [(Str, [u8])], scene: fn()) {
  settings: [Str] = [
    "ADMIN_EMAIL=admin@example.com",
    "ADMIN_PASSWORD=a-password",
    "SMTP={scenarios.mail_relay_address("smtp")}",
    "MAIL_FROM=app@example.com",
    "SITE_URL=https://app.example",
  ]

  scenarios.run(main, settings: settings, files: files, scene)
}

// The last build without lists saved these, and they should never be written again. That club has
// the rounds "Closed", "Open" and "Draft", and Barnacle was removed after the first had closed.
const old_state_0: [u8] = embed "club_before_lists/state.0"
const old_state_1: [u8] = embed "club_before_lists/state.1"

// A scene hashes passwords in a cheaper way than the build that saved them did.
fn after_reset(name: Str) -> TestClient {
  since = checkpoint()
  anonymous().send(Server.reset.send_link("{name}@example.com"))
  anonymous().send(Server.reset.set_password(mailed_code(name, since), "a-password"))
  signed_in(name)
}

test "a club that was saved before there were lists keeps everything" with scenarios, test_tabs {
  play_on([("data/state.0", old_state_0), ("data/state.1", old_state_1)], () => {
    (host, ann) = (after_reset("admin"), after_reset("ann"))
    [draft, open, closed] = host.send(Server.rounds.list()) else panic("it has three rounds")
    tab = ann.open_tab("/cast")
    expect tab.texts(css(".entry-cards h2")) == ["Mara Quill", "Mira Quill", "Pip Tolliver"]
    expect tab.texts(css(".entry-cards .badge")) == ["Mara", "The Captain", "Mira", "Pip"]
    expect host.open_tab("/rounds/{draft.id}").is_visible("Accepted: Mara Quill and Pip Tolliver")
    for summary in [draft, open, closed] {
      expect host.send(Server.rounds.one(summary.id)).sources.all(it => it.source is :cast)
    }

    expect saved_answers(ann, open.id) == ["Pip", "Barnacle"]
    expect host.send(Server.unmatched.on_list(:cast)).map(row => Text("{row.text} {row.count}"))
      == ["Barnacle 1", "Seagull 1"]

    tab.visit("/rounds/{closed.id}")
    expect bars(tab, 1) == ["2 | Mara Quill | +5 each", "1 | Seagull | No match"]
    expect bars(tab, 2) == ["1 | Pip Tolliver | +5", "1 | Barnacle | Not accepted"]
    expect tab.is_visible("Waiting for a ruling: Mara Quill or Mira Quill?")
    expect tab.is_visible("Admin counted “Mora” as Mara Quill.")
    tab.visit("/")
    expect standings_on(tab) == ["1 | ann | 10", "2 | bo | 5", "3 | cy | 0"]

    host.send(counting_as(Game { host, ann, id: closed.id }, 1, "Mora", "Mara Quill"))
    tab.close()
    wait(24h)
    later = ann.open_tab("/rounds/{open.id}")
    expect bars(later, 1) == ["2 | Pip Tolliver | +5 each", "1 | Mira Quill | No match"]
    expect bars(later, 2)
      == ["1 | Mara Quill | +5", "1 | Pip Tolliver | +5", "1 | Barnacle | Not accepted"]
    later.visit("/")
    expect standings_on(later) == ["1 | ann | 15", "1 | bo | 15", "3 | cy | 10"]
  })
}
