const back = Move { from: 6, to: 2, length: 4, choice: :backward }
const forth = Move { from: 2, to: 6, length: 4, choice: :forward(:bank) }

expect arc(back) == "M280.0 190.0A80.0 75.8 0 0 0 120.0 190.0"
expect along(back, 0.5).text() == "200.0 114.2"
expect along(forth, 0.5).text() == "200.0 265.8"
expect arc(Move { ..back, to: 6, choice: :wait }) == ""

test "the longest jumps stay in the picture" {
  expect along(Move { ..back, from: 28, to: 0 }, 0.5).y > 20.0
  expect along(Move { ..forth, from: 0, to: 28 }, 0.5).y < height
}
