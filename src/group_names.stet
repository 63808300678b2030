// What a group is called. One of write-ins has no saved name, so that's worked out from its answers
// and from which of them began it.
import server/backend { Tx }
import ./access
import ./board { Answer, Board, Group }
import ./counting { commonest_first }
import ./prompt_lists
import ./state { State }

spec fn times_given(spelling: Str, answers: [Answer]) -> Int {
  answers.count(answer => answer.spelling == spelling)
}

// A group of write-ins is named after its most given spelling, and a tie goes to the one that began
// it. The caller passes the group's `answers`, since the results have already gathered them.
pub fn of(db: State, round_id: Str, saved: Board, group: Group, answers: [Answer]) -> Text {
  proved require answers == saved.answers.filter(it => it.place == :grouped(group))

  // No answer in it was given more often than the one that names it.
  claim if group is :write_in(_) {
    any named in answers {
      named.text.trim() == result and every other in answers {
        times_given(other.spelling, answers) <= times_given(named.spelling, answers)
      }
    }
  }

  match group {
    :entry(id) => prompt_lists.name_of(db, saved.source, id)
    :write_in(id) => {
      spelling = most_given(answers, first_spelling(db, round_id, saved, id))
      commonest_text(answers.filter(answer => answer.spelling == spelling))
    }
  }
}

fn most_given(answers: [Answer], first: Text?) -> Text {
  claim every other in answers {
    times_given(other.spelling, answers) <= times_given(result, answers)
  }

  commonest_first(answers.map(answer => copy answer.spelling), favorite: first)[0]
}

// The words that are shown for answers that are spelled alike.
pub fn commonest_text(answers: [Answer]) -> Text {
  claim any answer in answers { answer.text.trim() == result }

  commonest_first(answers.map(answer => Text(answer.text.trim())))[0]
}

// ## Which spelling began a group
// Only a group's id can tell, in one of two ways. Saved clubs rely on both, so neither may change.
// - A group that was there at closing has that spelling as its id.
// - A group that a host made has an id that was taken just before that of the ruling which set the
//   spelling apart. Ids sort by when they were taken, so that's the round's next ruling.

// A group for an answer that a host sets apart, and the id that its ruling has to be saved under.
pub fn new_group(edit tx: Tx) -> (Group, Text) {
  claim result.0 is :write_in(_)

  group_id = tx.new_id()
  ruling_id = tx.new_id()
  (:write_in(group_id), ruling_id)
}

// That spelling may have been moved out of the group since.
fn first_spelling(db: State, round_id: Str, saved: Board, group_id: Str) -> Text? {
  if saved.answers.any(answer => answer.spelling == group_id) { return Text(group_id) }
  rulings = access.rulings(db, round_id)
  (_, ruling) = try rulings.first_where((((_, ruling_id), _)) => ruling_id > group_id)
  :set_apart(text) = ruling.decision else return none
  saved.answers.first_where(answer => answer.text.trim() == text)?.spelling
}
