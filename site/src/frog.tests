const plain = Frog { character: :fern, voice: :marimba, home: 0, jumps: [3, 0, 5] }

fn lengths(frog: Frog, count: Size) -> List<Int> {
  List.filled_by(count, beat => frog.length_on(beat))
}

expect lengths(plain, 8) == [0, 3, 0, 5, 3, 0, 5, 3]
expect lengths(Frog { ..plain, growth: 2 }, 10) == [0, 3, 0, 5, 5, 0, 7, 7, 0, 9]
expect lengths(Frog { ..plain, growth: 2, rounds: 2 }, 11) == [0, 3, 0, 5, 5, 0, 7, 3, 0, 5, 5]
expect lengths(Frog { ..plain, growth: 1, pace: 2 }, 10) == [0, 0, 3, 0, 0, 0, 5, 0, 4, 0]

expect parse_jumps(" 3,5 ,  0 28,") == [3, 5, 0, 28]
expect parse_jumps(" , ") fails :empty
expect parse_jumps("3 29") fails :not_a_jump("29")
expect parse_jumps("3 -1") fails :not_a_jump("-1")
expect parse_jumps("1.5") fails :not_a_jump("1.5")
expect parse_jumps("99999999999999999999") fails :not_a_jump(_)
expect parse_jumps("1 ".repeat(12)).size == 12
expect parse_jumps("1 ".repeat(13)) fails :too_many

test "a list of jumps reads back as it was written" (jumps: Jumps) {
  expect parse_jumps(jumps_text(jumps)) == jumps
}
