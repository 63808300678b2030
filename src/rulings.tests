import calls { ExportCall }
import tasks
import server/scenarios
import ./cast { member_named }
import ./closing { Game, closed_game, first_standings }
import ./main { play }
import ./people { invited }
import ./schedule { open_round }

with scenarios

fn answer_in(game: Game, position: Int, text: Str) -> Spelled {
  shown = copy game.results().boards[position]
  answers = shown.groups.flat_map(it => copy it.answers) + shown.ties.map(it => copy it.answer)
  answers.first_where(it => it.text == text) else panic("nobody typed that")
}

fn group_in(game: Game, position: Int, name: Str) -> GroupResult {
  game.results().boards[position].groups.first_where(it => it.name == name)
    else panic("no such group")
}

fn moving(game: Game, position: Int, text: Str, to: Group?) -> ExportCall<()> {
  Server.rulings.regroup(game.id, position, Seen.of(answer_in(game, position, text)), to)
}

// The call that counts an answer as the character who has this name.
pub fn counting_as(game: Game, position: Int, text: Str, name: Str) -> ExportCall<()> {
  moving(game, position, text, :character(member_named(game.host, name).id))
}

fn accepting(game: Game, position: Int, name: Str, is_accepted: Bool) -> ExportCall<()> {
  Server.rulings.set_accepted(
    game.id,
    position,
    Seen.of(group_in(game, position, name)),
    is_accepted,
  )
}

test "ruling on a tie rescores even the players whose answers didn't move" {
  play(() => {
    game = closed_game()
    game.host.send(counting_as(game, 0, "Mora", "Mara Quill"))
    expect game.standings() == "1 ann 7, 2 cy 5, 2 di 5, 2 ed 5, 5 bo 2"
    expect game.results().waiting == 0
  })
}

test "a lone answer loses its points when another joins it, and gets them back when that leaves" {
  play(() => {
    game = closed_game()
    game.host.send(counting_as(game, 1, "Skipper", "Mara Quill"))
    expect game.standings() == "1 ann 5, 1 bo 5, 1 cy 5, 1 di 5, 5 ed 0"
    game.host.send(moving(game, 1, "Skipper", none))
    expect game.standings() == first_standings
  })
}

test "answers that are spelled alike move together, but only on that prompt" {
  play(() => {
    game = closed_game()
    game.host.send(moving(game, 1, "Pip", group_in(game, 1, "Skipper").group))
    expect group_in(game, 1, "Pip").size == 3 and group_in(game, 0, "Pip Tolliver").size == 2
  })
}

test "a host accepts a write-in, and stops accepting a character" {
  play(() => {
    game = closed_game()
    game.host.send(accepting(game, 1, "Skipper", true))
    game.host.send(accepting(game, 1, "Mara Quill", false))
    expect game.standings() == "1 ann 5, 1 bo 5, 1 cy 5, 1 di 5, 1 ed 5"
  })
}

test "a player can't make a ruling" {
  play(() => {
    game = closed_game()
    expect game.ann.send(counting_as(game, 0, "Mora", "Mira Quill")) fails e
      and e.kind is :forbidden
    expect game.ann.send(accepting(game, 1, "Skipper", true)) fails e and e.kind is :forbidden
  })
}

test "a ruling that makes no sense is explained" {
  play(() => {
    game = closed_game()
    (mora, skipper) = (Seen.of(answer_in(game, 0, "Mora")), group_in(game, 1, "Skipper").group)
    late_acceptance = accepting(game, 1, "Skipper", true)
    game.host.send(counting_as(game, 1, "Skipper", "Barnacle"))
    for (call, message) in [
      (
        Server.rulings.regroup(open_round(game.host), 0, mora, none),
        "That round hasn't closed yet.",
      ),
      (Server.rulings.regroup(game.id, 2, mora, none), "There's no such prompt."),
      (Server.rulings.regroup(game.id, 1, mora, none), "Nobody gave that answer."),
      (moving(game, 0, "Mora", :character("nobody")), "That character is no longer on the list."),
      (moving(game, 1, "Pip", skipper), "That group has been merged into another."),
      (late_acceptance, "That group has been merged into another."),
      (counting_as(game, 0, "Pip", "Pip Tolliver"), "That answer is already in that group."),
      (accepting(game, 0, "Pip Tolliver", true), "A crowd prompt has no wrong answers."),
    ] {
      expect game.host.send(call) fails e and e.message == message
    }

    expect game.standings() == first_standings
  })
}

test "of two hosts who rule on the same answer at once, just one succeeds" {
  play(() => {
    game = closed_game()
    hosts = [copy game.host, invited("flo", :host).0]
    moves = ["Mara Quill", "Mira Quill"].map(name => counting_as(game, 0, "Mora", name))
    simulate(only: [], () => {
      statuses = tasks.map_index(2, i => hosts[i].post_call(moves[i]).status())
      expect statuses.count(status => status == 200) == 1
      expect group_in(game, 0, "Mara Quill").size == if statuses[0] == 200 { 3 } else { 2 }
    })
  })
}

test "a ruling is saved once, with its scores, even if the server crashes or its disk fails" {
  set_time_limit(120s)
  play(() => {
    game = closed_game()
    same_call = game.host.with_header("idempotency-key", "first-ruling")
    move = counting_as(game, 0, "Mora", "Mara Quill")
    _ = simulate(() => same_call.post_call(move))
    same_call.send(move)
    expect game.standings() == "1 ann 7, 2 cy 5, 2 di 5, 2 ed 5, 5 bo 2"
    expect game.ann.send(Server.rulings.of_round(game.id)).size == 1
  })
}
