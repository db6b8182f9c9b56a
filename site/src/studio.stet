// The score that's being worked on.
import ./frog { Character, Frog }
import ./pond { Pad }
import ./presets { Preset }
import ./tune { compose }

pub var score = Preset.duet.score()
pub live tune = compose(@score)

pub fn toggle_stone(pad: Pad) { @score.toggle_stone(pad) }

pub fn add_frog() { @score.add_frog() }

pub fn remove_frog(character: Character) { @score.remove_frog(character) }

pub fn update_frog(frog: Frog) { @score.update_frog(frog) }
