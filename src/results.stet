// A closed round's groups and points, as the whole club sees them.
import unicode
import server/backend { User }
import ./access
import ./account
import ./board { Answer, Board, Group, Place }
import ./entries
import ./grouping
import ./lists { NamedSource }
import ./round { Goal }
import ./scoring
import ./standings { Standing }
import ./state { State }

pub data Player { key id: Text, name: Text }

// The answers that are spelled alike. `text` is how most of their players typed it.
pub data Spelled { key spelling: Text, text: Text, place: Place, players: List<Player> }

pub data NamedGroup { key group: Group, name: Text }

// `points` is what each of its players scores.
pub data GroupResult {
  key group: Group,
  name: Text,
  size: Int,
  points: Int,
  is_accepted: Bool,
  answers: List<Spelled>,
}

pub data Tie { answer: Spelled, between: List<NamedGroup> }

// `groups` has those that score most first, and `unclaimed` has the accepted answers that nobody
// gave.
pub data BoardResult {
  question: Text,
  goal: Goal,
  source: NamedSource,
  groups: List<GroupResult> = [],
  ties: List<Tie> = [],
  unclaimed: List<NamedGroup> = [],
}

pub data Results { boards: List<BoardResult>, standings: List<Standing>, waiting: Int }

// It's none until the round has closed.
export query of_round(_user: User, db: State, id: Text) -> Results? {
  (boards, scores) = (try access.boards(db, id), try access.scores(db, id))
  Results {
    boards: boards.map(saved => board_result(db, id, saved)),
    standings: standings.ranked(db, scores.points),
    waiting: scores.waiting,
  }
}

spec fn times_given(spelling: Str, answers: [Answer]) -> Int {
  answers.count(answer => answer.spelling == spelling)
}

// A group of write-ins is named after its most given spelling.
pub fn group_name(db: State, round_id: Str, saved: Board, group: Group) -> Text {
  // No answer in it was given more often than the one that names it.
  spec members = saved.answers.filter(answer => answer.place == :grouped(group))
  claim if group is :write_in(_) {
    any named in members {
      named.text.trim() == result and every other in members {
        times_given(other.spelling, members) <= times_given(named.spelling, members)
      }
    }
  }

  match group {
    :entry(id) => entries.name_of(db, saved.source, id)
    :write_in(id) => {
      answers = saved.answers.filter(answer => answer.place == :grouped(group))
      spelling = most_given(answers, first_spelling(db, round_id, saved, id))
      commonest_text(answers.filter(answer => answer.spelling == spelling))
    }
  }
}

// A tie goes to the spelling that began the group, and failing that by the alphabet.
fn most_given(answers: [Answer], first: Text?) -> Text {
  claim every other in answers {
    times_given(other.spelling, answers) <= times_given(result, answers)
  }

  counts = grouping.counted(answers.map(answer => copy answer.spelling))
  spellings = counts.keys()
  spellings.min_by(it => (-(counts.get(it) else never), it != first, copy it))
    else panic("a group has answers")
}

// The spelling that began a group of write-ins, which may have been moved out since. For a group
// that was there at closing, it's the id. A host's group got its id just before the ruling that set
// that spelling apart, and ids sort by when they were made.
fn first_spelling(db: State, round_id: Str, saved: Board, group_id: Str) -> Text? {
  if saved.answers.any(answer => answer.spelling == group_id) { return Text(group_id) }
  rulings = access.rulings(db, round_id)
  (_, ruling) = try rulings.first_where(((key, _)) => key.1 > group_id)
  :set_apart(text) = ruling.decision else return none
  saved.answers.first_where(answer => answer.text.trim() == text)?.spelling
}

pub fn board_result(db: State, round_id: Str, saved: Board) -> BoardResult {
  var shown = BoardResult {
    question: saved.question,
    goal: saved.goal,
    source: lists.named(db, saved.source),
  }

  var members = Map<Place, List<Answer>>(), points = Map<Place, Int>()
  for i, earned in scoring.points_of(saved) {
    answer = saved.answers[i]
    members.get_or_insert(answer.place, []).push(answer)
    points[answer.place] = earned
  }

  for place, answers in members {
    match place {
      :grouped(group) => shown.groups.push(GroupResult {
        group,
        name: group_name(db, round_id, saved, group),
        size: answers.size,
        points: points.get(place) else panic("each place was scored"),
        is_accepted: saved.accepted.has(group),
        answers: by_spelling(db, answers),
      })
      :waiting(ids) => shown.ties.append(ties_between(db, saved, ids, answers))
    }
  }

  shown.groups.sort_by(it => (-it.points, -it.size, it.name[..]))
  shown.unclaimed = saved.accepted
    .filter(group => group is :entry(_) and not members.has(:grouped(group)))
    .map(group => NamedGroup { group, name: group_name(db, round_id, saved, group) })
  shown
}

fn ties_between(db: State, saved: Board, entry_ids: [Text], answers: [Answer]) -> List<Tie> {
  between = entry_ids.map(id => NamedGroup {
    group: :entry(id),
    name: entries.name_of(db, saved.source, id),
  })

  by_spelling(db, answers).map(answer => Tie { answer, between })
}

// The commonest spelling comes first.
fn by_spelling(db: State, answers: [Answer]) -> List<Spelled> {
  spellings = grouping.by_popularity(answers.map(answer => copy answer.spelling))
  spellings.filter_map(spelling => spelled(db, answers, spelling))
}

pub fn spelled(db: State, answers: [Answer], spelling: Str) -> Spelled? {
  alike = answers.filter(answer => answer.spelling == spelling)
  first = try alike.first()
  players = alike.map(it => Player { id: it.player_id, name: account.name_of(db, it.player_id) })
  Spelled {
    spelling,
    text: commonest_text(alike),
    place: first.place,
    players: players.sorted_by(player => unicode.name_key(player.name)),
  }
}

fn commonest_text(answers: [Answer]) -> Text {
  claim any answer in answers { answer.text.trim() == result }

  grouping.by_popularity(answers.map(answer => Text(answer.text.trim())))[0]
}
