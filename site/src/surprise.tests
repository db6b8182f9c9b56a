test "a surprise has company, and its lead frog keeps going" {
  score = surprise(each(0..12))
  expect score.frogs.size >= 2
  expect compose(score).count(pond => pond.moves[0].lands()) >= 48
}

expect surprise(1) != surprise(2)
