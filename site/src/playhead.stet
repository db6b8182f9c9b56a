// How far through the tune the frogs have got.
import ./studio

var position: Size = 0

// The tune may have been shortened since the position was set.
pub live beat: Size = min(@position, studio.tune.size - 1)
pub live pond = studio.tune[@beat]

pub fn seek(beat: Int) { @position = beat.floor_mod(studio.tune.size) }

pub fn step(beats: Int) { seek(@beat + beats) }
