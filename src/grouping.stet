// Sorts a prompt's answers into groups when its round closes.
import ./board { Answer, Board, Group, Place }
import ./endings { Ending }
import ./matching { Target }
import ./round { AnswerText, Prompt }
import ./write_ins { WriteIn }

pub data Typed { player_id: Text, text: AnswerText }

// Where the rules put an answer, given the entries that it's closest to.
spec fn is_rightly_placed(place: Place, closest: [Text]) -> Bool {
  match place {
    :waiting(ids) => closest.size >= 2 and ids == closest
    :grouped(:entry(id)) => closest.size == 1 and closest[0] == id
    :grouped(:write_in(_)) => closest.is_empty()
  }
}

// A group of write-ins is known by a spelling, and holds nothing that's far from that.
spec fn is_near_its_group(spelling: Str, place: Place) -> Bool {
  :grouped(:write_in(first)) = place else return true
  spelling == first or write_ins.are_near(spelling, first)
}

pub fn board_for(prompt: Prompt, typed: [Typed], list: [Target]) -> Board {
  claim result.is_for(prompt)

  // No answer is lost, changed or given to another player.
  claim result.answers.size == typed.size
  claim every i, answer in result.answers {
    answer.player_id == typed[i].player_id and answer.text == typed[i].text
  }

  claim result.answers.map(answer => answer.spelling) == spellings_of(typed, list)
  spec ends_of = endings.by_spelling(texts_of(typed), spellings_of(typed, list))
  claim every answer in result.answers {
    ends = ends_of.get(answer.spelling) else []
    is_rightly_placed(answer.place, matching.closest(answer.spelling, ends, list))
  }

  // No answer counts as anything that isn't on this list.
  claim every answer in result.answers {
    every id in answer.place.entry_ids() { list.any(target => target.id == id) }
  }

  // These cover write-ins, whose groups the claim above leaves open.
  claim result.keeps_alike_together()
  claim every answer in result.answers { is_near_its_group(answer.spelling, answer.place) }

  spellings = spellings_of(typed, list)
  places = places_of(spellings, endings.by_spelling(texts_of(typed), spellings), list)
  answers = List.filled_by(typed.size, i => {
    place = places.get(spellings[i]) else panic("each spelling has a place")
    Answer { player_id: typed[i].player_id, text: typed[i].text, spelling: spellings[i], place }
  })

  accepted = prompt.accepted.map(id => Group.entry(id))
  Board { question: prompt.question, goal: prompt.goal, accepted, answers, source: prompt.source }
}

fn texts_of(typed: [Typed]) -> List<Text> { typed.map(it => Text(it.text)) }

fn spellings_of(typed: [Typed], list: [Target]) -> List<Text> {
  matching.spellings_of(texts_of(typed), list)
}

fn places_of(
  spellings: [Text],
  ends_of: Map<Text, List<Ending>>,
  list: [Target],
) -> Map<Text, Place> {
  claim every spelling, place in result {
    is_rightly_placed(place, matching.closest(spelling, ends_of.get(spelling) else [], list))
      and is_near_its_group(spelling, place)
  }

  var places = Map<Text, Place>(), unlisted = List<WriteIn>()
  for spelling, count in counted(spellings) {
    ends = ends_of.get(spelling) else []
    closest = matching.closest(spelling, ends, list)
    match closest {
      [] => unlisted.push(WriteIn { spelling, count, endings: ends })
      [id] => places[spelling] = :grouped(:entry(id))
      else => places[spelling] = :waiting(closest)
    }
  }

  for spelling, first in write_ins.grouped(unlisted) {
    places[spelling] = :grouped(:write_in(first))
  }

  places
}

// Each text once, with the commonest first. Ties go by the alphabet, so that nothing depends on
// who answered first.
pub fn by_popularity(texts: [Text]) -> List<Text> {
  counts = counted(texts)
  counts.keys().sorted_by(text => (-(counts.get(text) else 0), copy text))
}

fn counted(texts: [Text]) -> Map<Text, Int> {
  var counts = Map<Text, Int>()
  for text in texts { counts.get_or_insert(text, 0) += 1 }
  counts
}
