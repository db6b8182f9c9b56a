// These listen to the real synthesizer, by way of a downloaded recording.
import math { tau }
import test_tabs { BrowserTab, becomes_true, open_tab }
import ./frog { Frog, Voice }
import ./presets { Preset }
import ./testing/samples { link_to }
import ./testing/tabs { click_for }

with test_tabs

fn listen_to(score: Score) -> List<F64> { download(open_tab(link_to(score))) }

// The left ear's samples, from -1 to 1.
fn download(tab: BrowserTab) -> List<F64> {
  tab.click("Share")
  tab.click("Download the sound")
  expect becomes_true(60s, () => tab.downloads().size == 1)
  file = tab.downloads()[0].body
  var samples = List<F64>()
  for at in 44..file.size by 4 {
    samples.push(F64(i16.wrap(file.le16(at) else panic("half a sample"))) / 32767.0)
  }

  samples
}

// How strong one pitch is in the first tenth of a second of a beat.
fn strength(samples: [F64], beat_start: F64, hertz: F64) -> F64 {
  first = ((lead_in_seconds + beat_start) * 44100.0).to_int_clamped(0, samples.size)
  var across = 0.0, up = 0.0
  for at in first..first + 4410 {
    angle = tau * hertz * F64(at) / 44100.0
    across += samples[at] * angle.cos()
    up += samples[at] * angle.sin()
  }

  (across * across + up * up).sqrt() / 2205.0
}

fn peak(samples: [F64]) -> F64 { samples.map(sample => sample.abs()).max() else 0.0 }

test "every voice plays A4, G4 and E4, in tune and on the beat" {
  set_time_limit(120s)
  frog = Frog { character: :fern, voice: each(Voice.all), home: 12, jumps: [1, 2] }
  samples = listen_to(Score([frog], beats: 16, tempo: 150, scale: :major))
  for (start, hertz) in [(0.0, 440.0), (0.4, 392.0), (0.8, 329.6)] {
    heard = strength(samples, start, hertz)
    expect heard > 0.02
    expect heard > 2.0 * strength(samples, start - 0.1, hertz)
    for semitone in [0.944, 1.059] { expect heard > strength(samples, start, hertz * semitone) }
  }
}

test "the busiest pond doesn't clip, and dies away before its recording ends" {
  set_time_limit(120s)
  var score = Preset.chorus.score()
  score.tempo = 400
  score.beats = 32
  samples = listen_to(score)
  expect 0.3 < peak(samples) < 0.95
  expect peak(samples[samples.size - 4410..]) < 0.002
}

// The frog goes round pads 0, 12, 28 and 12, so it reaches A4 forward and backward by turns.
test "a forward landing sounds louder than a backward one, up to the tune's last beat" {
  set_time_limit(120s)
  frog = Frog { character: :fern, voice: :marimba, home: 0, jumps: [12, 16, 16, 12] }
  samples = listen_to(Score([frog], sink_beats: 1, beats: 16, tempo: 100, scale: :major))
  (forward, backward) = (strength(samples, 13.0 * 0.6, 440.0), strength(samples, 15.0 * 0.6, 440.0))
  expect 0.5 * forward < backward < 0.9 * forward
}

// Fern plays G4 on beat 4, and the stone turns her G4 on beat 34 into C5.
test "a recording keeps a stone's beats, and has the whole tune though a passage repeats" {
  set_time_limit(120s)
  tab = open_tab("/")
  click_for(tab, "G4", 33, 35)
  tab.click("Repeat passage")
  samples = download(tab)
  expect (F64(samples.size) / 44100.0 - lead_in_seconds - tail_seconds).to_fixed(2) == "19.20"
  expect strength(samples, 0.9, 392.0) > 2.0 * strength(samples, 0.9, 523.3)
  expect strength(samples, 9.9, 523.3) > 2.0 * strength(samples, 9.9, 392.0)
}

test "a recording is silent until the first frog joins, and is no longer for it" {
  set_time_limit(120s)
  tab = open_tab("/")
  for name in ["Fern", "Coral"] { tab.type("{name} joins on", "9") }
  samples = download(tab)
  expect (F64(samples.size) / 44100.0 - lead_in_seconds - tail_seconds).to_fixed(2) == "19.20"

  // Beat 9 begins 2.4 seconds after the lead-in, with F6 and F4.
  expect peak(samples[..26 * 4410]) == 0.0
  for hertz in [1396.9, 349.2] { expect strength(samples, 2.4, hertz) > 0.02 }
}

test "a tune that no frog ever joins is recorded as silence" {
  set_time_limit(120s)
  frog = Frog { character: :fern, voice: :marimba, home: 0, jumps: [1], joins_on: 17 }
  samples = listen_to(Score([frog], beats: 16, tempo: 400))
  expect samples.size > 0 and peak(samples) == 0.0
}
