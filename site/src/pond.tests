fn seats(pond: Pond) -> List<Int> { pond.moves.map(move => move.to) }

test "a frog goes backward if it can, forward if it must, and otherwise rests" {
  first = Pond([10], [], 8)
  second = first.next([4])
  expect second.moves == [Move { from: 10, to: 6, length: 4, choice: :backward }]
  third = second.next([7])
  expect third.moves == [Move { from: 6, to: 13, length: 7, choice: :forward(:bank) }]
  expect third.next([3]).moves == [Move { from: 13, to: 16, length: 3, choice: :forward(:sunk) }]
  expect third.next([16]).moves[0]
    == Move { from: 13, to: 13, length: 16, choice: :rest(:bank, :bank) }
}

test "the pads at both ends can be reached" {
  expect seats(Pond([5], [], 1).next([5])) == [0]
  expect seats(Pond([5], [], 1).next([23])) == [28]
}

test "a stone and a sitting frog are in the way" {
  expect Pond([10, 13], [7], 1).next([3, 0]).moves[0].choice == :rest(:stone, :sitter(1))
}

test "a pad can be landed on again after exactly its set beats" {
  sink_beats = each(2..=max_sink_beats)

  // The frog leaves pad 0 on the first beat, and can only ever go back to it.
  var pond = Pond([0], [], sink_beats).next([20])
  for _ in 2..sink_beats {
    pond = pond.next([20])
    expect pond.moves[0].choice == :rest(:sunk, :bank)
  }

  expect seats(pond.next([20])) == [0]
}

test "resting doesn't keep a pad under water" {
  expect Pond([0], [], 2).next([40]).next([40]).depths[0] == 0
}

test "frogs take turns at a pad, however many beats lie between their meetings" {
  count = each(2..=4)
  gap = each(0..4)
  homes = List.filled_by(count, frog => Pad(frog))
  var pond = Pond(homes, [], 1)
  for meeting in 0..2 * count {
    pond = pond.next(homes.map(home => Size(20 - home)))
    winner = meeting % count
    expect seats(pond).find(20) == winner
    expect pond.moves.count(move => move.lost_to(winner)) == count - 1

    pond = pond.next(homes.map(home => if home == winner { Size(20 - home) } else { 0 }))
    for _ in 0..gap { pond = pond.next(homes.map(_ => Size(0))) }
  }
}

test "a frog who loses one pad and wins another still goes ahead of the frog who beat it" {
  pond = Pond([10, 12, 20], [], 1).next([2, 4, 4])
  expect seats(pond) == [8, 16, 24]
  expect pond.queue == [2, 1, 0]
}

test "a stone waits for the frog on its pad, who's blamed until it has left" {
  pond = Pond([10, 7], [], 1).with_stones([7, 20])
  expect pond.stones == [20]
  left = pond.next([3, 2])
  expect left.moves[0].choice == :forward(:sitter(1))
  expect left.with_stones([7]).next([6, 0]).moves[0].choice == :forward(:stone)
}

test "a sunk pad goes on counting beneath a stone, which takes the blame" {
  covered = Pond([0], [], 4).next([20]).with_stones([0]).next([20])
  expect covered.moves[0].choice == :rest(:stone, :bank)
  bare = covered.with_stones([]).next([20])
  expect bare.moves[0].choice == :rest(:sunk, :bank) and seats(bare.next([20])) == [0]
}
