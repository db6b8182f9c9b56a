// The lily pads, which count from 0 at the lowest note.

pub const pad_count = 29

pub type Pad = Int where 0 <= it < pad_count

pub const all_pads = List.filled_by(pad_count, pad => Pad(pad))
