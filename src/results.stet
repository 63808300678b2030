// A closed round's groups and points, as the whole club sees them.
import unicode
import server/backend { User }
import ./access
import ./account
import ./board { Answer, Board, Group, Place }
import ./counting { commonest_first }
import ./entry { Source }
import ./group_names
import ./lists { NamedSource }
import ./prompt_lists
import ./round { Goal }
import ./scoring
import ./standings { Standing }
import ./state { State }

pub data Player { key id: Text, name: Text }

// The answers that are spelled alike. `text` is how most of their players typed it.
pub data Spelled { key spelling: Text, text: Text, place: Place, players: List<Player> }

pub data NamedGroup { key group: Group, name: Text }

// `points` is what each of its players scores.
pub data GroupResult {
  key group: Group,
  name: Text,
  size: Int,
  points: Int,
  is_accepted: Bool,
  answers: List<Spelled>,
}

pub data Tie { answer: Spelled, between: List<NamedGroup> }

// `groups` has those that score most first, and `unclaimed` has the accepted answers that nobody
// gave.
pub data BoardResult {
  question: Text,
  goal: Goal,
  source: NamedSource,
  groups: List<GroupResult> = [],
  ties: List<Tie> = [],
  unclaimed: List<NamedGroup> = [],
}

pub data Results { boards: List<BoardResult>, standings: List<Standing>, waiting: Int }

// It's none until the round has closed.
export query of_round(_user: User, db: State, id: Text) -> Results? {
  (boards, scores) = (try access.boards(db, id), try access.scores(db, id))
  Results {
    boards: boards.map(saved => board_result(db, id, saved)),
    standings: standings.ranked(db, scores.points),
    waiting: scores.waiting,
  }
}

pub fn board_result(db: State, round_id: Str, saved: Board) -> BoardResult {
  var shown = BoardResult {
    question: saved.question,
    goal: saved.goal,
    source: lists.named(db, saved.source),
  }

  var points = Map<Place, Int>()
  for i, earned in scoring.points_of(saved) { points[saved.answers[i].place] = earned }

  by_place = saved.answers.group_by(answer => answer.place)
  for place, answers in by_place {
    match place {
      :grouped(group) => shown.groups.push(GroupResult {
        group,
        name: group_names.of(db, round_id, saved, group, answers),
        size: answers.size,
        points: points.get(place) else panic("each place was scored"),
        is_accepted: saved.accepted.has(group),
        answers: by_spelling(db, answers),
      })
      :waiting(ids) => shown.ties.append(ties_between(db, saved, ids, answers))
    }
  }

  shown.groups.sort_by(it => (-it.points, -it.size, it.name[..]))
  for group in saved.accepted {
    if group is :entry(id) and not by_place.has(:grouped(group)) {
      shown.unclaimed.push(named_entry(db, saved.source, id))
    }
  }

  shown
}

pub fn named_entry(db: State, source: Source, id: Str) -> NamedGroup {
  NamedGroup { group: :entry(id), name: prompt_lists.name_of(db, source, id) }
}

fn ties_between(db: State, saved: Board, entry_ids: [Text], answers: [Answer]) -> List<Tie> {
  between = entry_ids.map(id => named_entry(db, saved.source, id))
  by_spelling(db, answers).map(answer => Tie { answer, between })
}

// The commonest spelling comes first.
fn by_spelling(db: State, answers: [Answer]) -> List<Spelled> {
  spellings = commonest_first(answers.map(answer => copy answer.spelling))
  spellings.filter_map(spelling => spelled(db, answers, spelling))
}

pub fn spelled(db: State, answers: [Answer], spelling: Str) -> Spelled? {
  alike = answers.filter(answer => answer.spelling == spelling)
  first = try alike.first()
  players = alike.map(it => Player { id: it.player_id, name: account.name_of(db, it.player_id) })
  Spelled {
    spelling,
    text: group_names.commonest_text(alike),
    place: first.place,
    players: players.sorted_by(player => unicode.name_key(player.name)),
  }
}
