// What each answer scores.
import ../share/points
import ./board { Board, Group, Place }

// ## The rules, written plainly

spec fn size_of(board: Board, group: Group) -> Int {
  board.answers.count(answer => answer.place == :grouped(group))
}

spec fn points_due(board: Board, place: Place) -> Int {
  :grouped(group) = place else return 0
  size = size_of(board, group)
  match board.goal {
    :lone => if size == 1 and board.accepted.has(group) { 5 } else { 0 }
    :crowd if size < 2 => 0
    :crowd => if every other: Group { size_of(board, other) <= size } { 5 } else { 2 }
  }
}

spec fn points_due_to(player_id: Str, board: Board) -> Int {
  board.answers.sum(it => if it.player_id == player_id { points_due(board, it.place) } else { 0 })
}

spec fn ungrouped_in(board: Board) -> Int {
  board.answers.count(answer => answer.place is not :grouped(_))
}

// ## Scoring a round

// The points for each of the board's answers, in their order.
pub fn points_of(board: Board) -> List<Int> {
  claim result.size == board.answers.size
  claim every i, answer in board.answers { result[i] == points_due(board, answer.place) }

  sizes = group_sizes(board)
  biggest = sizes.values().max() else 0
  board.answers.map(answer => {
    :grouped(group) = answer.place else return 0
    size = sizes.get(group) else 0
    match board.goal {
      :lone if size == 1 and board.accepted.has(group) => points.right_and_alone
      :crowd if size >= 2 and size == biggest => points.biggest_group
      :crowd if size >= 2 => points.other_match
      else => 0
    }
  })
}

// These are the ways in which a player would feel cheated, whatever the points are.
pub proof fn nobody_is_cheated(board: Board, i: Size, j: Size) {
  require i < board.answers.size and j < board.answers.size

  // Answers that are grouped together score alike.
  claim if board.answers[i].place == board.answers[j].place {
    points_of(board)[i] == points_of(board)[j]
  }

  // Answering never costs points, and an answer that waits for a ruling earns none.
  claim points_of(board)[i] >= 0
  claim if board.answers[i].place is :waiting(_) { points_of(board)[i] == 0 }

  // Matching more people never scores less.
  claim if board.goal is :crowd
      and board.answers[i].place is :grouped(mine)
      and board.answers[j].place is :grouped(theirs)
      and size_of(board, mine) >= size_of(board, theirs) {
    points_of(board)[i] >= points_of(board)[j]
  }
}

fn group_sizes(board: Board) -> Map<Group, Int> {
  claim every group: Group { (result.get(group) else 0) == size_of(board, group) }

  var sizes = Map<Group, Int>()
  for answer in board.answers {
    if answer.place is :grouped(group) { sizes.get_or_insert(group, 0) += 1 }
  }

  sizes
}

// A round's points by player id, for everyone who answered, and how many answers wait for a ruling.
pub data Scores { points: Map<Text, Int>, waiting: Int }

pub fn scores_of(boards: [Board]) -> Scores {
  claim every id: Text {
    (result.points.get(id) else 0) == boards.sum(board => points_due_to(id, board))
  }

  claim every id: Text {
    result.points.has(id) == any board in boards { board.answers.any(it => it.player_id == id) }
  }

  // A round is shown as final only if every answer is in a group.
  claim result.waiting == boards.sum(board => ungrouped_in(board))
  claim (result.waiting == 0) == every board in boards {
    every answer in board.answers { answer.place is :grouped(_) }
  }

  var totals = Map<Text, Int>()
  for board in boards {
    for i, earned in points_of(board) {
      totals.get_or_insert(board.answers[i].player_id, 0) += earned
    }
  }

  waiting = boards.sum(board => board.answers.count(answer => answer.place is :waiting(_)))
  Scores { points: totals, waiting }
}

// The ids of those who scored the most. Nobody wins a round in which nobody scored.
pub fn Scores.winners(self) -> List<Text> {
  claim every id: Text {
    result.has(id)
      == (@points.get(id) is some(mine)
        and mine > 0
        and every _, theirs in @points { theirs <= mine })
  }

  best = @points.values().max() else 0
  @points.keys().filter(id => best > 0 and @points.get(id) == best)
}
