// Sorts a prompt's answers into groups when its round closes.
import ./board { Answer, Board, Group, Place }
import ./counting { counted }
import ./matching { Target }
import ./reading { Reading }
import ./round { AnswerText, Prompt }
import ./write_ins { are_near }

pub data Typed { player_id: Text, text: AnswerText }

// Where the rules put an answer, given the entries that it's closest to.
spec fn is_rightly_placed(place: Place, closest: [Text]) -> Bool {
  match place {
    :waiting(ids) => closest.size >= 2 and ids == closest
    :grouped(:entry(id)) => closest.size == 1 and closest[0] == id
    :grouped(:write_in(_)) => closest.is_empty()
  }
}

// A group of write-ins is known by the spelling of one of its prompt's answers, and holds nothing
// that's far from that.
spec fn is_near_its_group(answer: Reading, place: Place, all: [Reading]) -> Bool {
  :grouped(:write_in(id)) = place else return true
  any first in all {
    first.spelling == id and (answer == first or are_near(answer, first))
  }
}

spec fn began_group(answer: Reading, place: Place) -> Bool {
  place is :grouped(:write_in(id)) and id == answer.spelling
}

// Whether these two are write-ins that are near each other, and near no other.
spec fn are_a_pair(mine: Reading, theirs: Reading, all: [Reading], list: [Target]) -> Bool {
  matching.closest(mine, list).is_empty()
    and matching.closest(theirs, list).is_empty()
    and are_near(mine, theirs)
    and every other in all {
      not matching.closest(other, list).is_empty()
        or other == mine
        or other == theirs
        or not (are_near(mine, other) or are_near(theirs, other))
    }
}

pub fn board_for(prompt: Prompt, typed: [Typed], list: [Target]) -> Board {
  claim result.is_for(prompt)

  // No answer is lost, changed or given to another player.
  claim result.answers.size == typed.size
  claim every i, answer in result.answers {
    answer.player_id == typed[i].player_id and answer.text == typed[i].text
  }

  spec all = readings_of(typed, list)
  claim every i, answer in result.answers { answer.spelling == all[i].spelling }
  claim every i, answer in result.answers {
    is_rightly_placed(answer.place, matching.closest(all[i], list))
  }

  // No answer counts as anything that isn't on this list.
  claim every answer in result.answers {
    every id in answer.place.entry_ids() { list.any(target => target.id == id) }
  }

  // These cover write-ins, whose groups the claim above leaves open.
  claim result.keeps_alike_together()
  claim every i, answer in result.answers { is_near_its_group(all[i], answer.place, all) }
  claim every i, mine in result.answers {
    every j, theirs in result.answers {
      if are_a_pair(all[i], all[j], all, list) { mine.place == theirs.place }
    }
  }

  readings = readings_of(typed, list)
  places = places_of(readings, list)
  answers = List.filled_by(typed.size, i => Answer {
    player_id: typed[i].player_id,
    text: typed[i].text,
    spelling: readings[i].spelling,
    place: places.get(readings[i]) else panic("each reading has a place"),
  })

  accepted = prompt.accepted.map(id => Group.entry(id))
  Board { question: prompt.question, goal: prompt.goal, accepted, answers, source: prompt.source }
}

fn readings_of(typed: [Typed], list: [Target]) -> List<Reading> {
  reading.of_answers(typed.map(it => Text(it.text)), list)
}

fn places_of(all: [Reading], list: [Target]) -> Map<Reading, Place> {
  proved require every mine in all {
    every theirs in all { mine.spelling != theirs.spelling or mine == theirs }
  }

  claim every answer: Reading { result.has(answer) == all.has(answer) }
  claim every answer, place in result {
    is_rightly_placed(place, matching.closest(answer, list))
      and is_near_its_group(answer, place, all)
  }

  // Each group of write-ins was begun by one of its own, and no two by ones that are near.
  claim every _, place in result {
    if place is :grouped(:write_in(_)) {
      any first in all { result.get(first) == place and began_group(first, place) }
    }
  }

  claim every mine, my_place in result {
    every theirs, their_place in result {
      if began_group(mine, my_place) and began_group(theirs, their_place) {
        mine == theirs or not are_near(mine, theirs)
      }
    }
  }

  claim every mine, my_place in result {
    every theirs, their_place in result {
      if are_a_pair(mine, theirs, all, list) { my_place == their_place }
    }
  }

  var places = Map<Reading, Place>(), unlisted = Map<Reading, Int>()
  counts = counted(all)
  for answer, count in counts {
    invariant every one: Reading {
      (places.has(one) or unlisted.has(one)) == (counts.has(one) and not _rest.has(one))
    }

    invariant every one, _ in unlisted { matching.closest(one, list).is_empty() }
    invariant every one, place in places {
      place is not :grouped(:write_in(_)) and is_rightly_placed(place, matching.closest(one, list))
    }

    closest = matching.closest(answer, list)
    match closest {
      [] => unlisted[answer] = count
      [id] => places[answer] = :grouped(:entry(id))
      else => places[answer] = :waiting(closest)
    }
  }

  first_of = write_ins.grouped(unlisted)
  prove every mine in all {
    every theirs in all {
      if are_a_pair(mine, theirs, all, list) {
        first_of.has(mine) and first_of.get(mine) == first_of.get(theirs)
      }
    }
  }

  spec listed = places
  for answer, first in first_of {
    invariant every one: Reading {
      places.get(one)
        == if first_of.get(one) is some(its_first) and not _rest.has(one) {
          some(Place.grouped(:write_in(its_first.spelling)))
        } else {
          listed.get(one)
        }
    }

    places[answer] = :grouped(:write_in(first.spelling))
  }

  prove every answer, place in places {
    if place is :grouped(:write_in(_)) {
      first_of.get(answer) is some(first)
        and all.has(first)
        and places.get(first) == place
        and began_group(first, place)
        and (first == answer or not began_group(answer, place))
    }
  }

  places
}
