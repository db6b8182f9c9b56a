// A stretch of beats.
import ./beat { Beat, Beats, max_beats }

// It includes both ends.
pub data Passage { first: Beat, last: Beat } where first <= last

pub const whole_tune = Passage { first: 0, last: max_beats - 1 }

// The passage that's chosen in a tune of this many beats.
pub fn Passage.new(first: Beat, last: Beat, beats: Beats) -> Passage {
  require first <= last < beats

  // One that ends on the last beat also covers any that lengthening the tune would add.
  claim every beat: Beat {
    result.has(beat) == (first <= beat <= last or (beat >= beats and last == beats - 1))
  }

  Passage { first, last: if last == beats - 1 { max_beats - 1 } else { last } }
}

pub fn Passage.has(self, beat: Int) -> Bool { @first <= beat <= @last }

// The last of its beats that a tune of this length reaches.
pub fn Passage.last_in(self, beats: Beats) -> Beat { min(@last, beats - 1) }

// The beat that comes next in going round the passage, in a tune of this length.
pub fn Passage.beat_after(self, beat: Int, beats: Beats) -> Beat {
  require @first < beats
  claim @has(result) and result < beats
  claim result == if @has(beat) and @has(beat + 1) and beat + 1 < beats { beat + 1 } else { @first }

  if @first <= beat < @last_in(beats) { beat + 1 } else { @first }
}
