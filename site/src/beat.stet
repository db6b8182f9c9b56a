// How long a tune can be, and the two ways in which its beats are counted.

pub const min_beats = 16
pub const max_beats = 128

// A tune's length.
pub type Beats = Int where min_beats <= it <= max_beats

// A beat's place in a tune, which counts from 0.
pub type Beat = Int where 0 <= it < max_beats

// A beat as it's shown on the page, and written in a link or in storage. This counts from 1.
pub type BeatNumber = Int where 1 <= it <= max_beats
