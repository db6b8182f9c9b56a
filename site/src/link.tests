import ./presets { Preset }
import ./testing/generators { full_size, with_passing_stones }

test "a score reads back from its link" (score: Score) {
  expect score_in(fragment_of(score)) == score
}

test "a link keeps the stones' beats" (seed: Int) {
  score = with_passing_stones(full_size(seed), seed)
  expect score_in(fragment_of(score)) == score
}

test "a link that's cut short anywhere is refused" {
  fragment = fragment_of(Preset.solo.score())
  for size in 0..fragment.size { expect score_in(fragment.first_bytes(size)) is none }
}
