import ./testing/samples { all_home }

fn seats(pond: Pond) -> List<Int> { pond.moves.map(move => move.to) }

test "a frog goes backward if it can, forward if it must, and otherwise rests" {
  first = all_home([10], [], 8)
  second = first.next([4])
  expect second.moves == [Move { from: 10, to: 6, length: 4, choice: :backward }]
  third = second.next([7])
  expect third.moves == [Move { from: 6, to: 13, length: 7, choice: :forward(:bank) }]
  expect third.next([3]).moves == [Move { from: 13, to: 16, length: 3, choice: :forward(:sunk) }]
  expect third.next([16]).moves[0]
    == Move { from: 13, to: 13, length: 16, choice: :rest(:bank, :bank) }
}

test "the pads at both ends can be reached" {
  expect seats(all_home([5], [], 1).next([5])) == [0]
  expect seats(all_home([5], [], 1).next([23])) == [28]
}

test "a stone and a sitting frog are in the way" {
  expect all_home([10, 13], [7], 1).next([3, 0]).moves[0].choice == :rest(:stone, :sitter(1))
}

test "a pad can be landed on again after exactly its set beats" {
  sink_beats = each(2..=max_sink_beats)

  // The frog leaves pad 0 on the first beat, and can only ever go back to it.
  var pond = all_home([0], [], sink_beats).next([20])
  for _ in 2..sink_beats {
    pond = pond.next([20])
    expect pond.moves[0].choice == :rest(:sunk, :bank)
  }

  expect seats(pond.next([20])) == [0]
}

test "resting doesn't keep a pad under water" {
  expect all_home([0], [], 2).next([40]).next([40]).depths[0] == 0
}

test "frogs take turns at a pad, however many beats lie between their meetings" {
  count = each(2..=4)
  gap = each(0..4)
  homes = List.filled_by(count, frog => Pad(frog))
  var pond = all_home(homes, [], 1)
  for meeting in 0..2 * count {
    pond = pond.next(homes.map(home => Size(20 - home)))
    winner = meeting % count
    expect seats(pond).find(20) == winner
    expect pond.moves.count(move => move.lost_to(winner)) == count - 1

    pond = pond.next(homes.map(home => if home == winner { Size(20 - home) } else { 0 }))
    for _ in 0..gap { pond = pond.next(homes.map(_ => Size(0))) }
  }
}

test "a frog who loses one pad and wins another still goes ahead of the frog who beat it" {
  pond = all_home([10, 12, 20], [], 1).next([2, 4, 4])
  expect seats(pond) == [8, 16, 24]
  expect pond.queue == [2, 1, 0]
}

test "a stone waits for the frog on its pad, who's blamed until it has left" {
  pond = all_home([10, 7], [], 1).with_stones([7, 20])
  expect pond.stones == [20]
  left = pond.next([3, 2])
  expect left.moves[0].choice == :forward(:sitter(1))
  expect left.with_stones([7]).next([6, 0]).moves[0].choice == :forward(:stone)
}

test "a sunk pad goes on counting beneath a stone, which takes the blame" {
  covered = all_home([0], [], 4).next([20]).with_stones([0]).next([20])
  expect covered.moves[0].choice == :rest(:stone, :bank)
  bare = covered.with_stones([]).next([20])
  expect bare.moves[0].choice == :rest(:sunk, :bank) and seats(bare.next([20])) == [0]
}

test "a frog is in nobody's way until its beat, when it lands at home and sinks the pad" {
  first = Pond([10, 7], [0, 3], [], 1)
  expect first.seats() == [10, none] and first.depths[7] == 0
  expect first.next([3, 0]).seats() == [7, none]
  joined = first.next([3, 0]).next([5, 0]).next([0, 0])
  expect joined.moves[1] == Move { from: 7, to: 7, length: 0, choice: :start }
  expect joined.depths[7] == 1 and joined.ages == [3, 0]
}

test "a frog who's away counts down to its beat, and has no age until it has joined" {
  var pond = Pond([10, 7], [0, 3], [], 1)
  for (choice, age) in [
    (Choice.away(3), 0), (:away(2), 0), (:away(1), 0), (:start, 0), (:wait, 1),
  ] {
    expect pond.moves[1].choice == choice and pond.ages[1] == age
    pond = pond.next([0, 0])
  }
}

test "a frog is kept out until its home has been left, and has resurfaced" {
  var pond = Pond([10, 7], [0, 2], [], 4).next([3, 0])
  for (length, obstacle) in [(0, Obstacle.sitter(0)), (5, :sitter(0)), (0, :sunk)] {
    pond = pond.next([length, 0])
    expect pond.moves[1].choice == :kept_out(obstacle)
  }

  expect pond.next([0, 0]).moves[1].choice == :start
}

test "a frog who's joining has its home from one who's ahead in the queue, and that's its turn" {
  joined = Pond([10, 7], [0, 1], [], 1).next([3, 0])
  expect joined.moves.map(move => move.choice) == [:forward(:rival(1)), :start]
  expect joined.runs == [[0, 0], [1, 0]] and joined.next([3, 3]).seats() == [10, 4]
  expect Pond([7, 10], [1, 0], [], 1).next([0, 3]).queue == [1, 0]
}

test "a frog who joins with nobody in its way has its row's place in the queue" {
  expect Pond([7, 10, 20], [0, 2, 0], [], 1).next([0, 0, 0]).next([0, 0, 0]).queue == [0, 1, 2]
}
