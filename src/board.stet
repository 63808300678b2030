// Everyone's answers to one prompt, as they're grouped once the round has closed.
import server/store
import ./entry { Source }
import ./round { AnswerText, Goal, Prompt, Question }

// A group is an entry's, or holds write-ins, which name nothing on the list. The id of those is
// the spelling that began the group at closing, but a made-up one if a host made the group.
// group_names.stet has the whole of that.
pub type Group = entry(id: Text) | write_in(id: Text)

pub Group is store.Row { entry as "character" }

// An answer that waits for a ruling has the ids of the entries that it's equally close to.
pub type Place = grouped(Group) | waiting(List<Text>)

pub data Answer { player_id: Text, text: AnswerText, spelling: Text, place: Place }

pub data Board {
  question: Question,
  goal: Goal,
  accepted: List<Group>,
  answers: List<Answer>,
  source: Source = :cast,
}

// The entries that an answer in this place counts as, or waits between.
pub fn Place.entry_ids(self) -> List<Text> {
  match self {
    :grouped(:entry(id)) => [id]
    :grouped(:write_in(_)) => []
    :waiting(ids) => ids
  }
}

// Whether its results show this entry, as a group, in a tie or as an accepted answer.
pub fn Board.names_entry(self, id: Text) -> Bool {
  @accepted.has(:entry(id)) or @answers.any(answer => answer.place.entry_ids().has(id))
}

// Each player's id and what they typed, which no ruling may change.
pub fn Board.as_typed(self) -> List<(Text, AnswerText)> {
  @answers.map(answer => (copy answer.player_id, copy answer.text))
}

// Whether it asks and accepts what this prompt does.
pub fn Board.is_for(self, prompt: Prompt) -> Bool {
  @question == prompt.question
    and @goal == prompt.goal
    and @source == prompt.source
    and @accepted == prompt.accepted.map(id => Group.entry(id))
}

// Whether they differ only in what a host may rule on. That's where each answer is, and which
// groups a lone prompt accepts.
pub fn Board.is_same_but_for_rulings(self, was: Board) -> Bool {
  @question == was.question
    and @goal == was.goal
    and @source == was.source
    and (@goal is :lone or @accepted == was.accepted)
    and @as_typed() == was.as_typed()
    and @answers.map(it => copy it.spelling) == was.answers.map(it => copy it.spelling)
}

// Whether each way in which the board has changed has a decision of that kind.
pub fn Board.is_explained_by(self, was: Board, decisions: [Decision]) -> Bool {
  (@answers == was.answers or decisions.any(it => it is :counted_as(_, _) | :set_apart(_)))
    and (@accepted.all(it => was.accepted.has(it)) or decisions.any(it => it is :accepted(_)))
    and (was.accepted.all(it => @accepted.has(it)) or decisions.any(it => it is :rejected(_)))
}

pub fn Board.keeps_alike_together(self) -> Bool {
  claim result == every mine in @answers {
    every theirs in @answers {
      mine.spelling != theirs.spelling or mine.place == theirs.place
    }
  }

  places = Map.of(@answers, answer => (copy answer.spelling, copy answer.place))
  @answers.all(answer => places.get(answer.spelling) == answer.place)
}

// Moves every answer that has this spelling, so that a ruling can't favor one player over another
// who typed the same thing.
pub fn Board.regroup(edit self, spelling: Str, group: Group) {
  claim identical(self, Board { ..old self, answers: @answers })
  claim @is_same_but_for_rulings(old self) and @answers.size == (old @answers).size
  claim every i, was in old @answers {
    @answers[i]
      == if was.spelling == spelling { Answer { ..was, place: :grouped(group) } } else { was }
  }

  claim if (old self).keeps_alike_together() { @keeps_alike_together() }

  for edit answer in @answers {
    if answer.spelling == spelling { answer.place = :grouped(group) }
  }
}

pub fn Board.set_accepted(edit self, group: Group, is_accepted: Bool) {
  claim identical(self, Board { ..old self, accepted: @accepted })
  claim every other: Group {
    @accepted.has(other) == if other == group { is_accepted } else { (old @accepted).has(other) }
  }

  @accepted.retain(other => other != group)
  if is_accepted { @accepted.push(group) }
}

// What a host decided, in the words that were on the screen at the time.
pub type Decision =
  | counted_as(answer: Text, group: Text)
  | set_apart(answer: Text)
  | accepted(group: Text)
  | rejected(group: Text)

// `position` is that of the prompt in its round.
pub data Ruling { host_id: Text, at: Moment, position: Int, decision: Decision }
