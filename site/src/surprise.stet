// Makes up a pond. Most random ponds are dull, so this tries a number of them and keeps the best.
import random { Rng }
import ./frog { Character, Frog, Jump, Voice }
import ./pad { all_pads }
import ./pond { Pond }
import ./scale { Scale }
import ./score { Score }
import ./tune { compose }

const auditions = 30

pub fn surprise(seed: Int) -> Score {
  var rng = random.new(seed)
  frog_count = 2 + rng.below(2)
  var candidates = List<Score>()
  for _ in 0..auditions { candidates.push(random_score(edit rng, frog_count)) }

  candidates.max_by(score => liveliness(compose(score))) else panic("there were no auditions")
}

fn random_score(edit rng: Rng, frog_count: Int) -> Score {
  var frogs = List<Frog>()
  for at, character in rng.sample(Character.all, frog_count) {
    var jumps = List<Jump>()
    for _ in 0..2 + rng.below(4) { jumps.push(1 + rng.below(5 + at)) }

    // The first frog is the quickest and starts highest, and each of the others is slower and
    // lower.
    frogs.push(Frog {
      character,
      voice: Voice.all[rng.below(Voice.all.size)],
      home: 18 - 7 * at + rng.below(6),
      jumps,
      growth: rng.below(3),
      rounds: 2 + rng.below(4),
      pace: 1 << at,
    })
  }

  Score(
    frogs,
    sink_beats: 3 + rng.below(10),
    tempo: 180 + 20 * rng.below(7),
    scale: Scale.all[rng.below(Scale.all.size)],
  )
}

// A lively tune visits many pads, and its frogs are seldom stuck.
fn liveliness(tune: [Pond]) -> Int {
  visited = all_pads.count(pad => tune.any(pond => pond.has_landing(pad)))
  rests = tune.sum(pond => pond.moves.count(move => move.choice is :rest(_, _)))
  2 * visited - rests
}
