import ./frog { Character, Growth, Jump, Pace, Rounds }
import ./pond { SinkBeats }

fn pads_of(tune: [Pond], frog: Size) -> List<Int> { tune.map(pond => pond.moves[frog].to) }

test "a jump that grows by one, on pads that stay sunk, gives Recamán's sequence" {
  fern = Frog { character: :fern, voice: :marimba, home: 0, jumps: [1], growth: 1 }
  tune = compose(Score([fern], sink_beats: 32, beats: 18))
  expect pads_of(tune, 0) == [0, 1, 3, 6, 2, 7, 13, 20, 12, 21, 11, 22, 10, 23, 9, 24, 8, 25]
}

// Short jumps from homes that are close together make the frogs meet often.
type ShortJump = Jump where it <= 5
type NearPad = Pad where it <= 11

pub data Sketch {
  home: NearPad,
  jumps: [ShortJump; 3],
  growth: Growth,
  rounds: Rounds?,
  pace: Pace,
}

pub fn score_of(sketches: [Sketch], stones: [Pad], sink_beats: SinkBeats) -> Score {
  var frogs: List<Frog> = [Frog { character: :fern, voice: :marimba, home: 12, jumps: [2, 3] }]
  for sketch in sketches {
    character = Character.all.get(frogs.size) else break
    if frogs.any(frog => frog.home == sketch.home) { continue }
    Sketch { home, jumps, growth, rounds, pace } = sketch
    frogs.push(Frog {
      character,
      voice: :harp,
      home,
      jumps: [jumps[0], jumps[1], jumps[2]],
      growth,
      rounds,
      pace,
    })
  }

  var score = Score(frogs, sink_beats: sink_beats, beats: 40)
  for stone in stones[..min(stones.size, 4)] { score.toggle_stone(stone) }

  score
}

// Writes out a frog's jumps beat by beat, by counting and not by arithmetic.
fn model_lengths(frog: Frog, beats: Int) -> List<Int> {
  var lengths: List<Int> = [0], round = 0
  while lengths.size < beats {
    for jump in frog.jumps {
      for _ in 1..frog.pace { lengths.push(0) }
      lengths.push(if jump == 0 { 0 } else { jump + round * frog.growth })
    }

    round += 1
    if frog.rounds is some(rounds) and round == rounds { round = 0 }
  }

  lengths
}

// A plain version of the brief. It keeps the beat of each pad's latest landing, and gives every
// frog's pad on every beat.
fn model(score: Score) -> List<List<Int>> {
  lengths = score.frogs.map(frog => model_lengths(frog, score.beats))
  var seats = score.frogs.map(frog => Int(frog.home))
  var landed = Map.of(seats, pad => (pad, 0))
  var queue = List.filled_by(seats.size, frog => Int(frog))
  var history: List<List<Int>> = [seats]
  for beat in 1..score.beats {
    var taken = Map<Int, Int>(), winners = Set<Int>()
    for frog in queue {
      for pad in [seats[frog] - lengths[frog][beat], seats[frog] + lengths[frog][beat]] {
        if pad < 0 or pad > 28 or score.stones.has(pad) or history[beat - 1].has(pad) { continue }
        if taken.get(pad) is some(winner) {
          winners.add(winner)
          continue
        }

        if landed.get(pad) is some(when) and beat < when + score.sink_beats { continue }
        seats[frog] = pad
        taken[pad] = frog
        landed[pad] = beat
        break
      }
    }

    queue = queue.filter(frog => not winners.has(frog))
      + queue.reversed().filter(frog => winners.has(frog))
    history.push(seats)
  }

  history
}

test "a tune agrees with a plain model" (
  sketches: List<Sketch>,
  stones: List<Pad>,
  sink: SinkBeats,
) {
  score = score_of(sketches, stones, sink)
  expect compose(score).map(pond => pond.moves.map(move => Int(move.to))) == model(score)
}
