// Scores that are built from a seed, or from a test's generated values.
import random
import ../frog { Character, Frog, Growth, Jump, Pace, Rounds }
import ../pad { Pad }
import ../passage { Passage, whole_tune }
import ../pond { SinkBeats }
import ../score { Score }
import ../tune { compose }

// Short jumps from homes that are close together make the frogs meet often.
type ShortJump = Jump where it <= 5
type NearPad = Pad where it <= 11

pub data Sketch {
  home: NearPad,
  jumps: [ShortJump; 3],
  growth: Growth,
  rounds: Rounds?,
  pace: Pace,
}

pub fn score_of(sketches: [Sketch], stones: [Pad], sink_beats: SinkBeats) -> Score {
  var frogs: List<Frog> = [Frog { character: :fern, voice: :marimba, home: 12, jumps: [2, 3] }]
  for sketch in sketches {
    character = Character.all.get(frogs.size) else break
    if frogs.any(frog => frog.home == sketch.home) { continue }
    Sketch { home, jumps, growth, rounds, pace } = sketch
    frogs.push(Frog {
      character,
      voice: :harp,
      home,
      jumps: [jumps[0], jumps[1], jumps[2]],
      growth,
      rounds,
      pace,
    })
  }

  var score = Score(frogs, sink_beats: sink_beats, beats: 40)
  for stone in stones[..min(stones.size, 4)] { score.toggle_stone(stone, whole_tune) }

  score
}

// Three or four frogs who keep to a few pads, so that each competes with several others.
pub fn crowd(seed: Int) -> Score {
  var rng = random.new(seed)
  homes = rng.sample(List.filled_by(12, pad => Pad(pad)), 3 + rng.below(2))
  var frogs = List<Frog>()
  for at, home in homes {
    jumps = List.filled_by(1 + rng.below(2), _ => Jump(1 + rng.below(6)))
    frogs.push(Frog { character: Character.all[at], voice: :harp, home, jumps })
  }

  Score(frogs, sink_beats: 1 + rng.below(3))
}

// A tune of 128 beats, drawn from all that the page allows. The limits are written out, so that
// lowering one fails here.
pub fn full_size(seed: Int) -> Score {
  var rng = random.new(seed)
  pads = rng.sample(List.filled_by(29, pad => Pad(pad)), 4 + rng.below(8))
  var frogs = List<Frog>()
  for at, home in pads[..4] {
    (count, reach) = ([12, 1 + rng.below(12)][rng.below(2)], [6, 28][rng.below(2)])
    frogs.push(Frog {
      character: Character.all[at],
      voice: :harp,
      home,
      jumps: List.filled_by(count, _ => Jump(rng.below(reach + 1))),
      growth: rng.below(5),
      rounds: Rounds.of(rng.below(17)),
      pace: 1 + rng.below(4),
    })
  }

  var score = Score(frogs, sink_beats: 1 + rng.below([4, 32][rng.below(2)]), beats: 128)
  for stone in pads[4..] { score.toggle_stone(stone, whole_tune) }

  score
}

pub fn random_passage(edit rng: random.Rng, score: Score) -> Passage {
  first = rng.below(score.beats)
  reach = min([4, 128][rng.below(2)], score.beats - first)
  Passage(first, first + rng.below(reach), score.beats)
}

// The score after some clicks for passages. Half are on a pad where a frog sits as one begins.
pub fn with_passing_stones(take score: Score, seed: Int) -> Score {
  var rng = random.new(seed)
  for _ in 0..12 {
    passage = random_passage(edit rng, score)
    seats = compose(score)[max(passage.first - 1, 0)].moves.map(move => move.to)
    pad = if rng.below(2) == 0 { seats[rng.below(seats.size)] } else { Pad(rng.below(29)) }
    score.toggle_stone(pad, passage)
  }

  score
}

// The score with most of its frogs joining later: some early on, and some even past the end.
pub fn with_latecomers(take score: Score, seed: Int) -> Score {
  var rng = random.new(~seed)
  for frog in copy score.frogs {
    score.update_frog(Frog { ..frog, joins_on: 1 + rng.below([1, 8, 24, 128][rng.below(4)]) })
  }

  score
}
