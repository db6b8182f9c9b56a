// Sends notes to the speakers. It's behind a port, so that a test can hear what's played.
import browser
import ./notes { Note }
import ./synth { Synth }

pub port Speaker {
  // The notes start together, after the delay.
  play(notes: [Note], delay: Duration) keeps
}

pub data WebAudio {}

pub WebAudio is Speaker {
  fn play(self, notes: [Note], delay: Duration) { sound(notes, delay) }
}

// A browser allows sound only after a click or a key press, so this is made for the first note.
var audio: (AudioContext, Synth)? = none

fn sound(notes: [Note], delay: Duration) {
  if @audio is none and window.supports("AudioContext") {
    context = AudioContext()
    @audio = (context, Synth(context))
  }

  (context, synth) = @audio else return
  if context.state != :running { wake(context) }
  start = max(steady_time(context) + delay.float_seconds(), context.current_time)
  for note in notes { synth.play(note, start) }
}

// How many seconds the audio clock is ahead of the page's.
var clock_gap = 0.0

// The audio clock moves in coarse steps, which would make the rhythm uneven. So this follows the
// page's clock, and is only set again when the two have drifted apart.
fn steady_time(context: AudioContext) -> F64 {
  now = window.performance.now() / 1000.0
  gap = context.current_time - now
  if (gap - @clock_gap).abs() > 0.03 { @clock_gap = gap }
  now + @clock_gap
}

action wake(context: AudioContext) {
  overlap if running

  // If the browser refuses, the frogs carry on in silence, and the next note asks again.
  await context.resume() catch _ {}
}
