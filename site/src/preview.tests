import random
import ./frog { Frog }
import ./passage { whole_tune }
import ./pond { SinkBeats }
import ./testing/generators {
  Sketch, crowd, full_size, random_passage, score_of, with_latecomers, with_passing_stones,
}
import ./testing/model { model }

// The frog goes 0, 1, 3, 6, 2, 7, 13, 20, 12, 21, 11, 22, 10, 23, 9, 24.
fn recaman() -> Score {
  fern = Frog { character: :fern, voice: :marimba, home: 0, jumps: [1], growth: 1 }
  Score([fern], sink_beats: 32, beats: 16)
}

fn first_change(score: Score, pad: Pad) -> Size? { preview(score, pad, whole_tune).first_change }

expect first_change(recaman(), 1) == 1
expect first_change(recaman(), 2) == 4
expect first_change(recaman(), 24) == 15
expect first_change(recaman(), 4) is none
expect first_change(recaman(), 0) is none

test "a stone first matters when a frog would have landed on its pad" (
  sketches: List<Sketch>,
  stones: List<Pad>,
  sink: SinkBeats,
  pad: Pad,
) {
  expect_change_at_landing(score_of(sketches, stones, sink), pad)
}

test "in a full-size tune too, a stone first matters at the first landing on its pad" (
  seed: Int,
  pad: Pad,
) {
  expect_change_at_landing(full_size(seed), pad)
}

fn expect_change_at_landing(score: Score, pad: Pad) {
  if not score.is_vacant(pad) { return }
  landing = compose(score).find_where(pond => pond.has_landing(pad))
  expect first_change(score, pad) == landing

  // Lifting it again brings back the old tune, from that same beat.
  var stony = copy score
  stony.toggle_stone(pad, whole_tune)
  expect preview(score, pad, whole_tune).tune == compose(stony)
  expect first_change(stony, pad) == landing
}

test "a preview names the beat where the model's tunes part, which is in the passage" (seed: Int) {
  score = with_passing_stones(crowd(seed), seed)
  expect_change_at_parting(score, seed)
  expect_change_at_parting(with_latecomers(score, seed), seed)
}

fn expect_change_at_parting(score: Score, seed: Int) {
  var rng = random.new(~seed)
  (pad, passage) = (Pad(rng.below(12)), random_passage(edit rng, score))
  var clicked = copy score
  clicked.toggle_stone(pad, passage)
  (now, then) = (model(score), model(clicked))
  parting = List.filled_by(now.size, beat => now[beat] == then[beat]).find(false)
  expect preview(score, pad, passage).first_change == parting
  if parting is some(beat) { expect passage.has(beat) }
}
