// What would happen to the music if a stone were dropped on a pad, or lifted from it, for a
// passage.
import ./beat { Beat }
import ./pad { Pad }
import ./passage { Passage }
import ./pond { Pond }
import ./score { Score }
import ./tune { compose, stones_leave_the_past_alone }

pub data Preview {
  pad: Pad,
  passage: Passage,
  // The tune as it would be.
  tune: List<Pond>,
  // The first beat that would sound different, if any would.
  first_change: Size?,
}

pub fn preview(score: Score, pad: Pad, passage: Passage) -> Preview {
  claim never panics
  claim terminates

  spec tune = compose(score)
  spec clicked = after_click(score, pad, passage)
  claim result.pad == pad and result.passage == passage and result.tune.size == tune.size

  // What's shown is the tune that a click on the pad then gives.
  claim result.tune == compose(clicked)

  // The two tunes sound the same up to the first change, and they differ there.
  claim if result.first_change is some(beat) {
    beat < tune.size and not sound_alike(tune[beat], result.tune[beat])
  }

  claim every beat in 0..(result.first_change else tune.size) {
    sound_alike(tune[beat], result.tune[beat])
  }

  // A stone is never called harmless, or its beat put late, when it would keep a frog off the pad.
  claim every beat in 0..(result.first_change else tune.size) {
    score.stones.has(pad, beat) == clicked.stones.has(pad, beat)
      or not (tune[beat].has_landing(pad) or result.tune[beat].has_landing(pad))
  }

  var changed = copy score
  changed.toggle_stone(pad, passage)
  other = compose(changed)

  // A landing in one tune, on a beat when the other has the stone, is a difference between them.
  prove every beat in 0..tune.size {
    if sound_alike(tune[beat], other[beat]) {
      tune[beat].has_landing(pad) == other[beat].has_landing(pad)
    }
  }

  Preview { pad, passage, first_change: first_difference(compose(score), other), tune: other }
}

fn first_difference(tune: [Pond], other: [Pond]) -> Size? {
  for beat, pond in tune {
    if not changed_frogs(pond, other[beat]).is_empty() { return beat }
  }

  none
}

// The frogs who don't play the same note, or keep the same silence, in two versions of a beat.
pub fn changed_frogs(pond: Pond, other: Pond) -> List<Size> {
  require pond.moves.size == other.moves.size
  claim result.is_empty() == sound_alike(pond, other)
  claim result == range_list(0, pond.moves.size).filter(frog => not plays_alike(pond, other, frog))

  var frogs = List<Size>()
  for frog, move in pond.moves {
    if move.note() != other.moves[frog].note() { frogs.push(frog) }
  }

  frogs
}

spec fn sound_alike(pond: Pond, other: Pond) -> Bool {
  pond.moves.size == other.moves.size
    and every frog in 0..pond.moves.size { plays_alike(pond, other, frog) }
}

spec fn plays_alike(pond: Pond, other: Pond, frog: Int) -> Bool {
  (move, other_move) = (pond.moves[frog], other.moves[frog])
  move.lands() == other_move.lands() and (not move.lands() or move.to == other_move.to)
}

// Neither a click on a pad nor lifting all of a passage's stones changes a beat before the passage.
pub proof fn earlier_beats_are_safe(score: Score, pad: Pad, passage: Passage, beat: Beat) {
  require beat < passage.first and beat < score.beats
  claim compose(after_click(score, pad, passage))[beat] == compose(score)[beat]
  claim compose(after_lifting(score, passage))[beat] == compose(score)[beat]

  stones_leave_the_past_alone(score, after_click(score, pad, passage), beat)
  stones_leave_the_past_alone(score, after_lifting(score, passage), beat)
}

// The claims of `toggle_stone` say what this does: it drops or lifts that one stone, and no more.
spec fn after_click(score: Score, pad: Pad, passage: Passage) -> Score {
  var changed = copy score
  changed.toggle_stone(pad, passage)
  changed
}

spec fn after_lifting(score: Score, passage: Passage) -> Score {
  var changed = copy score
  changed.lift_stones(passage)
  changed
}
