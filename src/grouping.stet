// Sorts a prompt's answers into groups when its round closes.
import ./board { Answer, Board, Group, Place }
import ./matching { Target }
import ./reading { Endings }
import ./round { AnswerText, Prompt }
import ./write_ins { are_near }

pub data Typed { player_id: Text, text: AnswerText }

// Where the rules put an answer, given the entries that it's closest to.
spec fn is_rightly_placed(place: Place, closest: [Text]) -> Bool {
  match place {
    :waiting(ids) => closest.size >= 2 and ids == closest
    :grouped(:entry(id)) => closest.size == 1 and closest[0] == id
    :grouped(:write_in(_)) => closest.is_empty()
  }
}

// A group of write-ins is known by a spelling, and holds nothing that's far from that.
spec fn is_near_its_group(spelling: Str, place: Place, ends: Endings) -> Bool {
  :grouped(:write_in(first)) = place else return true
  spelling == first or are_near(spelling, first, ends)
}

// Whether these two are write-ins that are near each other, and near no other.
spec fn are_a_pair(mine: Answer, theirs: Answer, answers: [Answer], ends: Endings) -> Bool {
  mine.place is :grouped(:write_in(_))
    and theirs.place is :grouped(:write_in(_))
    and are_near(mine.spelling, theirs.spelling, ends)
    and every other in answers {
      other.place is not :grouped(:write_in(_))
        or other.spelling == mine.spelling
        or other.spelling == theirs.spelling
        or not (are_near(mine.spelling, other.spelling, ends)
          or are_near(theirs.spelling, other.spelling, ends))
    }
}

pub fn board_for(prompt: Prompt, typed: [Typed], list: [Target]) -> Board {
  claim result.is_for(prompt)

  // No answer is lost, changed or given to another player.
  claim result.answers.size == typed.size
  claim every i, answer in result.answers {
    answer.player_id == typed[i].player_id and answer.text == typed[i].text
  }

  claim result.answers.map(answer => answer.spelling) == spellings_of(typed, list)
  spec ends = Endings(texts_of(typed), spellings_of(typed, list))
  claim every answer in result.answers {
    is_rightly_placed(
      answer.place,
      matching.closest(answer.spelling, ends.of(answer.spelling), list),
    )
  }

  // No answer counts as anything that isn't on this list.
  claim every answer in result.answers {
    every id in answer.place.entry_ids() { list.any(target => target.id == id) }
  }

  // These cover write-ins, whose groups the claim above leaves open.
  claim result.keeps_alike_together()
  claim every answer in result.answers { is_near_its_group(answer.spelling, answer.place, ends) }
  claim every mine in result.answers {
    every theirs in result.answers {
      if are_a_pair(mine, theirs, result.answers, ends) { mine.place == theirs.place }
    }
  }

  spellings = spellings_of(typed, list)
  places = places_of(spellings, Endings(texts_of(typed), spellings), list)
  answers = List.filled_by(typed.size, i => {
    place = places.get(spellings[i]) else panic("each spelling has a place")
    Answer { player_id: typed[i].player_id, text: typed[i].text, spelling: spellings[i], place }
  })

  // Each group of write-ins was begun by one of these answers, so a pair can only share one.
  prove every answer in answers {
    if answer.place is :grouped(:write_in(first)) {
      any began in answers { began.spelling == first and began.place == answer.place }
    }
  }

  accepted = prompt.accepted.map(id => Group.entry(id))
  Board { question: prompt.question, goal: prompt.goal, accepted, answers, source: prompt.source }
}

fn texts_of(typed: [Typed]) -> List<Text> { typed.map(it => Text(it.text)) }

fn spellings_of(typed: [Typed], list: [Target]) -> List<Text> {
  reading.spellings_of(texts_of(typed), list)
}

fn places_of(spellings: [Text], ends: Endings, list: [Target]) -> Map<Text, Place> {
  claim every spelling: Text { result.has(spelling) == spellings.has(spelling) }
  claim every spelling, place in result {
    is_rightly_placed(place, matching.closest(spelling, ends.of(spelling), list))
      and is_near_its_group(spelling, place, ends)
  }

  claim every _, place in result {
    if place is :grouped(:write_in(first)) {
      result.get(first) == place and every _, other in result {
        if other is :grouped(:write_in(theirs)) {
          theirs == first or not are_near(first, theirs, ends)
        }
      }
    }
  }

  var places = Map<Text, Place>(), unlisted = Map<Text, Int>()
  counts = counted(spellings)
  for spelling, count in counts {
    invariant every text: Text {
      (places.has(text) or unlisted.has(text)) == (counts.has(text) and not _rest.has(text))
    }

    invariant every text, _ in unlisted { matching.closest(text, ends.of(text), list).is_empty() }
    invariant every text, place in places {
      place is not :grouped(:write_in(_))
        and is_rightly_placed(place, matching.closest(text, ends.of(text), list))
    }

    closest = matching.closest(spelling, ends.of(spelling), list)
    match closest {
      [] => unlisted[spelling] = count
      [id] => places[spelling] = :grouped(:entry(id))
      else => places[spelling] = :waiting(closest)
    }
  }

  first_of = write_ins.grouped(unlisted, ends)
  spec listed = places
  for spelling, first in first_of {
    invariant every text: Text {
      places.get(text)
        == if first_of.get(text) is some(its_first) and not _rest.has(text) {
          some(Place.grouped(:write_in(its_first)))
        } else {
          listed.get(text)
        }
    }

    places[spelling] = :grouped(:write_in(first))
  }

  places
}

// Each text once, with the commonest first. Ties go by the alphabet, so that nothing depends on
// who answered first.
pub fn by_popularity(texts: [Text]) -> List<Text> {
  claim every text: Text { result.has(text) == texts.has(text) }

  counts = counted(texts)
  counts.keys().sorted_by(text => (-(counts.get(text) else 0), copy text))
}

pub fn counted(texts: [Text]) -> Map<Text, Int> {
  claim every text: Text { result.has(text) == texts.has(text) }
  claim every text, count in result { count == texts.count(it => it == text) }

  var counts = Map<Text, Int>()
  for text in texts { counts.get_or_insert(text, 0) += 1 }
  counts
}
