const plain = Frog { character: :fern, voice: :marimba, home: 0, jumps: [3, 0, 5] }

fn lengths(frog: Frog, count: Size) -> List<Int> {
  List.filled_by(count, beat => frog.length_on(beat))
}

expect lengths(plain, 8) == [0, 3, 0, 5, 3, 0, 5, 3]
expect lengths(Frog { ..plain, growth: 2 }, 10) == [0, 3, 0, 5, 5, 0, 7, 7, 0, 9]
expect lengths(Frog { ..plain, growth: 2, rounds: 2 }, 11) == [0, 3, 0, 5, 5, 0, 7, 3, 0, 5, 5]
expect lengths(Frog { ..plain, growth: 1, pace: 2 }, 10) == [0, 0, 3, 0, 0, 0, 5, 0, 4, 0]

const longest = Frog { ..plain, jumps: [1, 2, 3, 4, 5, 6, 7, 8, 9, 10, 0, 28], growth: 4 }

test "a list of twelve jumps keeps growing until the last beat of the longest tune" {
  expect lengths(longest, 14)[10..] == [10, 0, 28, 5]
  expect lengths(longest, 128)[118..] == [46, 0, 64, 41, 42, 43, 44, 45, 46, 47]
}

test "the slowest frog gets through a list of twelve in 48 beats" {
  slow = lengths(Frog { ..longest, pace: 4, rounds: 2 }, 128)
  expect slow[47..53] == [0, 28, 0, 0, 0, 5]
  expect slow[95..101] == [0, 32, 0, 0, 0, 1]
  expect slow[123..] == [0, 7, 0, 0, 0]
}

test "a jump grows far past the pond, and shrinks back after as many as sixteen rounds" {
  leaper = Frog { ..plain, jumps: [28], growth: 4 }
  expect leaper.length_on(127) == 532
  expect lengths(Frog { ..leaper, rounds: 16 }, 19)[15..] == [84, 88, 28, 32]
}

expect parse_jumps(" 3,5 ,  0 28,") == [3, 5, 0, 28]
expect parse_jumps(" , ") fails :empty
expect parse_jumps("3 29") fails :not_a_jump("29")
expect parse_jumps("3 -1") fails :not_a_jump("-1")
expect parse_jumps("1.5") fails :not_a_jump("1.5")
expect parse_jumps("99999999999999999999") fails :not_a_jump(_)
expect parse_jumps("1 ".repeat(12)).size == 12
expect parse_jumps("1 ".repeat(13)) fails :too_many

test "a list of jumps reads back as it was written" (jumps: Jumps) {
  expect parse_jumps(jumps_text(jumps)) == jumps
}
