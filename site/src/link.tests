import ./presets { Preset }
import ./testing/generators { full_size, with_passing_stones }

// Evening duet with a stone on F5, as the page wrote it before there were passages.
pub const old_pond = `{"frogs":[{"character":"fern","voice":"marimba","home":20,"jumps":[1,3,5,1],"growth":1,"rounds":4,"pace":1},{"character":"coral","voice":"harp","home":10,"jumps":[5,2,7],"growth":1,"rounds":4,"pace":2}],"stones":[15],"sink_beats":8,"beats":64,"tempo":200,"scale":"pentatonic"}`

// Evening duet with a stone on G4 for beats 33 to 48, from before a frog could join later.
pub const pond_before_joining = `{"stet_version":2,"frogs":[{"character":"fern","voice":"marimba","home":20,"jumps":[1,3,5,1],"growth":1,"rounds":4,"pace":1},{"character":"coral","voice":"harp","home":10,"jumps":[5,2,7],"growth":1,"rounds":4,"pace":2}],"stones":[{"pad":11,"from":33,"to":48}],"sink_beats":8,"beats":64,"tempo":200,"scale":"pentatonic"}`

pub fn link_to(text: Str) -> Text { "/#pond=" + codec.base64_url(text) }

test "a score reads back from its link" (score: Score) {
  expect score_in(fragment_of(score)) == score
}

test "a link keeps the stones' beats" (seed: Int) {
  score = with_passing_stones(full_size(seed), seed)
  expect score_in(fragment_of(score)) == score
}

test "a link that's cut short anywhere is refused" {
  fragment = fragment_of(Preset.solo.score())
  for size in 0..fragment.size { expect score_in(fragment.first_bytes(size)) is none }
}
