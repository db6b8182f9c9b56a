// How far through the tune the frogs have got, and the clock that moves them on.
import ./notes { notes_of }
import ./passage { whole_tune }
import ./selection
import ./speaker { Speaker }
import ./studio

// Notes go to the speaker this long before they're due, so that a late timer doesn't delay them.
const lead_time = 60ms

// A frog sits for this share of a beat before it takes off.
const crouch = 0.2

var position: Size = 0
var landed_at = Clock.monotonic()

// The next beat, once its notes have gone to the speaker, which can't take them back.
var sent_beat: Size? = none

// How much of the time between this beat and the next has passed, from 0 to 1.
pub var phase = 0.0

// The tune may have been shortened since the position was set.
pub live beat: Size = min(@position, studio.tune.size - 1)

pub live next_beat: Size = if @sent_beat is some(sent) and sent < studio.tune.size {
  sent
} else {
  @circuit.beat_after(@beat, studio.score.beats)
}

pub live is_starting_over = @next_beat != @beat + 1
pub live pond = studio.tune[@beat]
pub live next_pond = studio.tune[@next_beat]
pub live is_playing = keep_time.running

// How far through their jumps the frogs are, from 0 to 1.
pub live flight = max(@phase - crouch, 0.0) / (1.0 - crouch)

// The beats that Play goes round.
live circuit = if selection.is_repeating { selection.passage } else { whole_tune }
live beat_length = 1m / studio.score.tempo

pub fn toggle() {
  if @is_playing { return pause() }
  if not @circuit.has(@beat) { seek(@circuit.first) }

  // Any other beat has been heard already, but the speaker still has to be woken by this click.
  if @beat == @circuit.first { sound(@beat, 0s) } else { Speaker.play([], 0s) }
  keep_time()
}

pub fn pause() {
  keep_time.stop()
  if @sent_beat is not none { land(@next_beat, Clock.monotonic()) }
  @phase = 0.0
}

pub fn seek(beat: Int) {
  land(beat.floor_mod(studio.tune.size), Clock.monotonic())
  if @is_playing { keep_time() }
}

pub fn rewind() {
  seek(if @is_playing { @circuit.first } else { 0 })
  if @is_playing { sound(@beat, 0s) }
}

// Stops to look at, and hear, one beat.
pub fn step(beats: Int) {
  pause()
  seek(@beat + beats)
  sound(@beat, 0s)
}

action keep_time() {
  restart if running

  @landed_at = Clock.monotonic()
  loop {
    // After a stall the tune carries on from where it was, and doesn't rush to catch up.
    due = max(@landed_at + @beat_length, Clock.monotonic() + lead_time)
    await sleep(time_until(due - lead_time))
    sound(@next_beat, time_until(due))
    @sent_beat = @next_beat
    await sleep(time_until(due))
    land(@next_beat, due)
  }
}

task follow_clock {
  run while @is_playing

  loop {
    _ = await Window.next_frame()
    elapsed = Clock.monotonic() - @landed_at
    @phase = min(elapsed.float_seconds() / @beat_length.float_seconds(), 1.0)
  }
}

fn land(beat: Size, time: MonotonicTime) {
  @position = beat
  @landed_at = time
  @sent_beat = none
  @phase = 0.0
}

fn time_until(time: MonotonicTime) -> Duration { max(time - Clock.monotonic(), 0s) }

fn sound(beat: Size, delay: Duration) {
  Speaker.play(notes_of(studio.score, studio.tune[beat]), delay)
}
