import ./helpers/fixtures { board_of }

test "the biggest crowd scores 5, a smaller one 2, and an answer by itself nothing" {
  expect points_of(board_of(:crowd, "c b c a c b")) == [5, 2, 5, 0, 5, 2]
}

test "crowds that tie for biggest all score 5, unless nobody matched at all" {
  expect points_of(board_of(:crowd, "a a b b c")) == [5, 5, 5, 5, 0]
  expect points_of(board_of(:crowd, "a b c")) == [0, 0, 0]
  expect points_of(board_of(:crowd, "")).is_empty()
}

test "a lone answer has to be both accepted and alone" {
  expect points_of(board_of(:lone, "a b b c")) == [5, 0, 0, 0]
}

test "answers that wait aren't a crowd, and don't spoil a lone answer" {
  expect points_of(board_of(:crowd, "? ? ? a a")) == [0, 0, 0, 5, 5]
  expect points_of(board_of(:lone, "? a")) == [0, 5]
}

test "a round's scores add up its prompts, and include those who scored nothing" {
  scores = scores_of([board_of(:crowd, "a a ? c"), board_of(:lone, "a ? b")])
  expect scores.points.keys() == ["p1", "p2", "p3", "p4"]
  expect scores.points.values() == [10, 5, 5, 0] and scores.waiting == 2
}
