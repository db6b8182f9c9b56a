// Plays a tune once through, into a file and faster than real time.
import browser
import ./notes { notes_of }
import ./score { Score }
import ./synth { Synth }
import ./tune { compose }
import ./wav

const sample_rate = 44100

// The limiter takes a moment to open, so the first notes wait for it.
const lead_in_seconds = 0.2

// This is long enough for the last note and its echo to die away.
const tail_seconds = 3.5

pub fn record(score: Score) -> List<u8> {
  seconds = lead_in_seconds + score.beat_seconds() * F64(score.beats) + tail_seconds
  context = OfflineAudioContext(2, (seconds * F64(sample_rate)).ceil(), sample_rate)
  synth = Synth(context)
  for beat, pond in compose(score) {
    start = lead_in_seconds + score.beat_seconds() * F64(beat)
    for note in notes_of(score, pond) { synth.play(note, start) }
  }

  sound = await context.start_rendering()
  wav.encode(sound.get_channel_data(0).list(), sound.get_channel_data(1).list(), sample_rate)
}
