// The score that's being worked on.
import ./presets { Preset }
import ./tune { compose }

pub var score = Preset.duet.score()
pub live tune = compose(@score)
