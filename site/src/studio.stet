// The score that's being worked on.
import ./pond { Pad }
import ./presets { Preset }
import ./tune { compose }

pub var score = Preset.duet.score()
pub live tune = compose(@score)

pub fn toggle_stone(pad: Pad) { @score.toggle_stone(pad) }
