// The ways to open another pond. The studio decides what's saved and kept, and then each pond
// starts from its first beat, with the whole tune as the passage.
import ./playhead
import ./score { Score }
import ./selection
import ./studio
import ./surprise { surprise }

// A ready-made pond or an earlier one.
pub fn open(pond: Score) {
  studio.open(pond)
  start_afresh()
}

pub fn open_surprise() {
  studio.open_surprise(surprise(Random.below(1_000_000_000)))
  start_afresh()
}

// A pond from a link isn't saved until it's changed, so just listening to one loses nothing.
pub fn open_shared(pond: Score) {
  studio.show_unsaved(pond)
  start_afresh()
}

// The passage is reset first, or music that's repeating it would rewind only to its first beat.
fn start_afresh() {
  selection.reset()
  playhead.rewind()
}
