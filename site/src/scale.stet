// How the pads are tuned. Each pad is the next note of a scale.
import json { Json }
import ./pad { Pad }

// `lowest` is the first pad's MIDI note. A scale with fewer notes to the octave climbs faster, so
// it starts lower.
pub table Scale | label: Str   | lowest: Int | steps: [Int]           | names: Str {
  pentatonic    | "Pentatonic" | 41          | [0, 2, 4, 7, 9]        | "F G A C D"
  major         | "Major"      | 48          | [0, 2, 4, 5, 7, 9, 11] | "C D E F G A B"
  minor         | "Minor"      | 45          | [0, 2, 3, 5, 7, 8, 10] | "A B C D E F G"
  dorian        | "Dorian"     | 50          | [0, 2, 3, 5, 7, 9, 10] | "D E F G A B C"
  hirajoshi     | "Hirajōshi"  | 40          | [0, 2, 3, 7, 8]        | "E F♯ G B C"
  hijaz         | "Hijaz"      | 50          | [0, 1, 4, 5, 7, 8, 10] | "D E♭ F♯ G A B♭ C"
  whole_tone    | "Whole tone" | 48          | [0, 2, 4, 6, 8, 10]    | "C D E F♯ G♯ A♯"
}

pub Scale is Json

pub fn Scale.midi_note(self, pad: Pad) -> Int {
  @lowest + 12 * (pad / @steps.size) + @steps[pad % @steps.size]
}

pub fn Scale.hertz(self, pad: Pad) -> F64 { 440.0 * 2.0.pow(F64(@midi_note(pad) - 69) / 12.0) }

// The note and its octave, such as "F♯4".
pub fn Scale.note_name(self, pad: Pad) -> Text {
  letter = @names.words().list()[pad % @steps.size]
  "{letter}{@midi_note(pad) / 12 - 1}"
}

pub fn Scale.is_tonic(self, pad: Pad) -> Bool { pad % @steps.size == 0 }
