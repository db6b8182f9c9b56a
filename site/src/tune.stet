// A tune is the pond on every beat, worked out from the score before any of it is played.
import ./frog { Frog }
import ./pond { Pad, Pond }
import ./score { Score }

pub fn compose(score: Score) -> List<Pond> {
  claim result.size == score.beats and result[0] == opening(score)
  claim every pond in result {
    pond.stones == score.stones and pond.moves.size == score.frogs.size
  }

  claim every beat in 1..result.size {
    result[beat] == result[beat - 1].next(lengths_on(score.frogs, beat))
  }

  claim every pad: Pad { sinks_by_rule(result, pad, score.sink_beats) }

  var tune: List<Pond> = [opening(score)]
  for beat in 1..score.beats {
    invariant tune.size == beat and tune[beat - 1].sink_beats == score.sink_beats

    tune.push(tune[beat - 1].next(lengths_on(score.frogs, beat)))
  }

  tune
}

fn opening(score: Score) -> Pond {
  Pond(score.frogs.map(frog => frog.home), score.stones, score.sink_beats)
}

fn lengths_on(frogs: [Frog], beat: Size) -> List<Size> { frogs.map(frog => frog.length_on(beat)) }

// What each single beat does to a pad.
spec fn sinks_by_rule(tune: [Pond], pad: Pad, sink_beats: Int) -> Bool {
  every beat in 0..tune.size {
    before = if beat == 0 { 0 } else { tune[beat - 1].depths[pad] }
    if tune[beat].has_landing(pad) {
      before <= 1 and tune[beat].depths[pad] == sink_beats
    } else {
      tune[beat].depths[pad] == max(before - 1, 0)
    }
  }
}

// What that adds up to over a whole tune.
pub proof fn pads_keep_time(tune: [Pond], pad: Pad, beat: Size, sink_beats: Int) {
  require beat < tune.size and sinks_by_rule(tune, pad, sink_beats)

  // A pad is under water for exactly its set beats, counting from a landing.
  claim (tune[beat].depths[pad] > 0) == was_visited(tune, pad, beat, sink_beats)

  // No frog ever lands on a pad that's still under water from an earlier landing.
  claim every earlier in 0..beat {
    if tune[earlier].has_landing(pad) and tune[beat].has_landing(pad) {
      beat - earlier >= sink_beats
    }
  }

  // The first claim is about this beat, and the second looks one beat ahead from the one before.
  depth_counts_down(tune, pad, beat, sink_beats, 0)
  if beat > 0 { depth_counts_down(tune, pad, beat - 1, sink_beats, 1) }
}

// A frog landed on the pad during the `span` beats that end with this one.
spec fn was_visited(tune: [Pond], pad: Pad, beat: Int, span: Int) -> Bool {
  any earlier in 0..=beat { tune[earlier].has_landing(pad) and beat - earlier < span }
}

// A pad will still be under water some beats ahead only if its latest landing was recent enough.
proof fn depth_counts_down(tune: [Pond], pad: Pad, beat: Int, sink_beats: Int, ahead: Int) {
  require 0 <= beat < tune.size and ahead >= 0 and sinks_by_rule(tune, pad, sink_beats)
  claim (tune[beat].depths[pad] > ahead) == was_visited(tune, pad, beat, sink_beats - ahead)

  if beat > 0 {
    depth_counts_down(tune, pad, beat - 1, sink_beats, ahead + 1)
  }
}

// A frog who lost when two last competed doesn't lose to the same frog again, unless each of those
// who want the pad would have to stand aside for another.
pub proof fn frogs_take_turns(score: Score, beat: Size, winner: Size, loser: Size) {
  require 0 < beat < score.beats and winner < score.frogs.size and loser < score.frogs.size

  spec prize = compose(score)[beat].moves[winner].to

  claim if wins(score, beat, winner, loser) and won_last(score, beat - 1, winner, loser) {
    every frog in 0..score.frogs.size {
      if wants(score, beat, frog, prize) {
        any other in 0..score.frogs.size {
          wants(score, beat, other, prize) and won_last(score, beat - 1, frog, other)
        }
      }
    }
  }
}

spec fn wants(score: Score, beat: Size, frog: Int, pad: Int) -> Bool {
  tune = compose(score)
  tune[beat - 1].wants(frog, pad, lengths_on(score.frogs, beat), tune[beat].moves)
}

spec fn wins(score: Score, beat: Size, winner: Int, loser: Int) -> Bool {
  tune = compose(score)
  tune[beat - 1].loses_pad(loser, winner, lengths_on(score.frogs, beat), tune[beat].moves)
}

// The frog won when these two last competed, on this beat or before it.
spec fn won_last(score: Score, beat: Size, frog: Int, other: Int) -> Bool {
  if beat == 0 { return false }
  wins(score, beat, frog, other)
    or (not wins(score, beat, other, frog) and won_last(score, beat - 1, frog, other))
}
