import ./pad { pad_count }

expect Scale.major.note_name(7) == "C4" and Scale.major.midi_note(7) == 60
expect Scale.major.hertz(12) == 440.0
expect Scale.pentatonic.note_name(3) == "C3" and Scale.pentatonic.note_name(28) == "C8"

test "every pad is higher than the last, and is named for the note that it sounds" {
  scale = each(Scale.all)
  for pad in 0..pad_count {
    if pad > 0 { expect scale.midi_note(pad) > scale.midi_note(pad - 1) }
    name = scale.note_name(pad)
    natural = "C.D.EF.G.A.B".find(name[0]) else panic("{name} has no letter")
    accidental = if name.contains("♯") { 1 } else if name.contains("♭") { -1 } else { 0 }
    octave = Int(name[name.size - 1] - '0')
    expect scale.midi_note(pad) == 12 * (octave + 1) + natural + accidental
  }
}
