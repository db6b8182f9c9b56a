// Makes the sounds, with Web Audio. Every voice is one sine wave that bends the pitch of another.
import browser
import random
import ./frog { Voice }
import ./notes { Note }

// - `ratio` is the bending wave's pitch over the note's. A whole number sounds like wood or
//   strings, and any other like metal.
// - `brightness` is how hard it bends at first, and `mellowing` is how many seconds that lasts.
// - `attack` and `ring` are the seconds that the note takes to swell and to die away.
// - `hold` is the share of the frog's turn for which the note is held before it starts to die.
// - `scoop` is the share of its pitch from which the note slides up.
data Timbre {
  ratio: F64,
  brightness: F64,
  mellowing: F64,
  ring: F64,
  level: F64,
  attack: F64 = 0.004,
  hold: F64 = 0.0,
  scoop: F64 = 1.0,
}

table timbre_of(voice: Voice) -> Timbre {
  :marimba => Timbre { ratio: 3.0, brightness: 2.4, mellowing: 0.05, ring: 1.1, level: 1.0 }
  :harp    => Timbre { ratio: 1.0, brightness: 1.2, mellowing: 0.3, ring: 2.0, level: 0.8 }
  :bell    => Timbre { ratio: 3.5, brightness: 1.8, mellowing: 0.5, ring: 3.0, level: 0.55 }
  :flute   => Timbre { ratio: 2.0, brightness: 0.8, mellowing: 2.0, ring: 0.5, level: 0.4, attack: 0.05, hold: 0.7 }
  :droplet => Timbre { ratio: 2.0, brightness: 0.7, mellowing: 0.1, ring: 0.7, level: 1.1, scoop: 0.6 }
  :croak   => Timbre { ratio: 0.5, brightness: 0.8, mellowing: 0.4, ring: 0.4, level: 0.5, attack: 0.015, hold: 0.3, scoop: 0.85 }
}

const echo_seconds = 2.5

pub type Synth { context: BaseAudioContext, input: AudioNode }

pub fn Synth.new(context: BaseAudioContext) -> Synth {
  // A wave that's bent by one of its own pitch goes off center, which would thump.
  input = BiquadFilterNode(context, type: :highpass, frequency: 35)
  echo = ConvolverNode(context, buffer: echo_of_pond(context))
  echo_level = GainNode(context, gain: 0.4)
  limiter = DynamicsCompressorNode(context, threshold: -9, knee: 6, ratio: 12, attack: 0.002)
  output = GainNode(context, gain: 0.8)
  input.connect(limiter)
  input.connect(echo)
  echo.connect(echo_level)
  echo_level.connect(limiter)
  limiter.connect(output)
  output.connect(context.destination)
  Synth { context, input }
}

// An echo is noise that fades. It's smoothed, so that it doesn't hiss, and differs in each ear.
fn echo_of_pond(context: BaseAudioContext) -> AudioBuffer {
  length = (context.sample_rate * echo_seconds).to_int_clamped(1, 1_000_000)
  buffer = context.create_buffer(2, length, context.sample_rate)
  for ear in 0..2 {
    var noise = random.new(ear), samples = List<F32>(), smooth = 0.0
    for at in 0..length {
      smooth += (2.0 * noise.float() - 1.0 - smooth) * 0.3
      samples.push(F32(smooth * (-6.0 * F64(at) / F64(length)).exp()))
    }

    buffer.copy_to_channel(samples, ear)
  }

  buffer
}

// `start` is a time on the context's own clock.
pub fn Synth.play(self, note: Note, start: F64) {
  timbre = timbre_of(note.voice)
  release = start + timbre.attack + timbre.hold * note.seconds

  // High notes are played softer and plainer, or they'd be shrill.
  gentleness = (440.0 / note.hertz).sqrt().clamp(0.3, 1.3)
  loudness = 0.22 * timbre.level * note.strength * gentleness
  envelope = GainNode(@context, gain: 0)
  envelope.gain.set_value_at_time(0, start)
  envelope.gain.linear_ramp_to_value_at_time(loudness, start + timbre.attack)
  envelope.gain.set_target_at_time(0, release, timbre.ring / 6.0)

  bend = GainNode(@context, gain: note.hertz * timbre.brightness * note.strength * gentleness)
  bend.gain.set_target_at_time(0, start, timbre.mellowing)

  tone = @wave(note.hertz, timbre.scoop, start, release + timbre.ring)
  @wave(note.hertz * timbre.ratio, timbre.scoop, start, release + timbre.ring).connect(bend)
  bend.connect(tone.frequency)
  side = StereoPannerNode(@context, pan: note.pan)
  tone.connect(envelope)
  envelope.connect(side)
  side.connect(@input)
}

fn Synth.wave(self, hertz: F64, scoop: F64, start: F64, end: F64) -> OscillatorNode {
  wave = OscillatorNode(@context, frequency: hertz)
  wave.frequency.set_value_at_time(hertz * scoop, start)
  wave.frequency.exponential_ramp_to_value_at_time(hertz, start + 0.035)
  wave.start(start)
  wave.stop(end)
  wave
}
