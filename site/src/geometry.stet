// Where things go in the picture of the pond. The pads lie in a row. A backward jump arches over
// the row and a forward one swings under it, so a melody draws loops.
import math { pi }
import ./pad { Pad, pad_count }
import ./pond { Move, Pond }

const pad_spacing = 40.0
const tallest_arc = 165.0

pub const width = pad_spacing * F64(pad_count + 1)
pub const height = 360.0
pub const row_y = 190.0

pub data Point { x: F64, y: F64 }

pub fn Point.text(self) -> Text { "{@x.to_fixed(1)} {@y.to_fixed(1)}" }

pub fn pad_center(pad: Pad) -> Point { Point { x: pad_spacing * F64(pad + 1), y: row_y } }

// A short jump is nearly a half circle. Longer ones flatten to fit, and still nest inside each
// other.
fn radii(move: Move) -> Point {
  across = pad_spacing * F64((move.to - move.from).abs()) / 2.0
  Point { x: across, y: tallest_arc * (1.0 - (-across / 130.0).exp()) }
}

// The point that's this far through a move, from 0 to 1.
pub fn along(move: Move, progress: F64) -> Point {
  (from, to) = (pad_center(move.from), pad_center(move.to))
  rise = radii(move).y * (pi * progress).sin()
  Point {
    x: from.x + (to.x - from.x) * (1.0 - (pi * progress).cos()) / 2.0,
    y: if move.to < move.from { row_y - rise } else { row_y + rise },
  }
}

// An SVG path for the start of a move, or for all of it. It's empty if the frog stayed.
pub fn arc(move: Move, progress: F64 = 1.0) -> Text {
  if move.from == move.to { return "" }
  "M{pad_center(move.from).text()}A{radii(move).text()} 0 0 0 {along(move, progress).text()}"
}

// One path for all of a frog's jumps.
pub fn trail(ponds: [Pond], frog: Size) -> Text {
  ponds.map(pond => arc(pond.moves[frog])).join("")
}

// A frog's notes on the timeline, where each beat is one unit across and each pad one unit up.
// This has a dot for each note from the beat `first` onward.
pub fn dots(tune: [Pond], frog: Size, first: Size = 0) -> Text {
  note_places(tune, frog, first).map(place => "M{place}h0").join("")
}

// The line that joins those dots. It's empty if the frog never joins.
pub fn melody(tune: [Pond], frog: Size) -> Text {
  places = note_places(tune, frog, 0)
  if places.is_empty() { "" } else { "M" + places.join("L") }
}

fn note_places(tune: [Pond], frog: Size, first: Size) -> List<Text> {
  var places = List<Text>()
  for beat in first..tune.size {
    if tune[beat].moves[frog].note() is some(pad) { places.push("{beat} {-pad}") }
  }

  places
}
