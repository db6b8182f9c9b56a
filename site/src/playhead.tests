import test_tabs { css, open_tab, wait }
import ./app { pad_of }
import ./notes { Note }

type SilentSpeaker {}

SilentSpeaker is Speaker {
  fn play(self, _notes: [Note], _delay: Duration) {}
}

with test_tabs, Speaker = SilentSpeaker {}

// Each chord that has been played, as its pitches in whole hertz.
fn heard() -> List<Text> {
  Speaker.play.calls
    .map(call => call.args.notes.map(note => note.hertz.to_fixed(0)).join("+"))
    .filter(chord => not chord.is_empty())
}

// The first pond has a beat every 300 ms. It opens F6 and F4, D6, G5 and F3, G4, A4 and C3.
test "playing sounds each landing once, in time" {
  tab = open_tab("/")
  wait(1s)
  expect heard() == []
  tab.click("Play")
  wait(1190ms)
  expect tab.is_visible("Beat 4 of 64")
  wait(20ms)
  expect tab.is_visible("Beat 5 of 64")
  expect heard() == ["1397+349", "1175", "784+175", "392", "440+131"]
}

test "a pause in midair puts the frog back on its pad, and playing goes on from there" {
  tab = open_tab("/")
  tab.click("Play")
  wait(480ms)
  expect 16.0 < pad_of(tab, "fern") < 19.0
  tab.click("Pause")
  wait(2s)
  expect pad_of(tab, "fern") == 19.0 and tab.is_visible("Beat 2 of 64")
  tab.click("Play")
  wait(310ms)
  expect heard() == ["1397+349", "1175", "784+175"]
}

test "a pause just before a landing doesn't play its note twice" {
  tab = open_tab("/")
  tab.click("Play")
  wait(560ms)
  tab.click("Pause")
  tab.click("Play")
  wait(310ms)
  expect heard() == ["1397+349", "1175", "784+175", "392"]
}

test "whenever the music is paused, the frogs have made just the landings that were heard" {
  set_time_limit(120s)
  tune: List<Text> = ["1397+349", "1175", "784+175", "392", "440+131"]
  tab = open_tab("/")
  tab.click("Play")
  wait(305ms + 20ms * each(0..15))
  for button in ["Pause", "Play", each("Pause", "Next beat")] {
    tab.click(button)
    expect heard() == tune[..heard().size] and tab.is_visible("Beat {heard().size} of 64")
    wait(270ms)
  }
}

test "between beats, an arc follows the frog and the timeline's playhead glides" {
  tab = open_tab("/")
  tab.click("Play")
  wait(480ms)
  place = (tab.attribute(css(".fern .frog"), "transform") else "")
    .replace("translate(", "")
    .replace(")", "")
  expect tab.attribute(css(".fern .wake"), "d") == "M800.0 190.0A60.0 61.0 0 0 0 {place}"
  expect 1.5 < ((tab.attribute(css(".playhead"), "x1") else "").to_float() else 0.0) < 1.65
}

test "a frog flips over on a backward jump, and not on a forward one" {
  tab = open_tab("/")
  tab.type("Beat", "4")
  tab.click("Play")
  wait(180ms)
  expect tab.count(css(".coral .backflip")) == 1 and tab.count(css(".fern .backflip")) == 0
}

test "each frog plays in the voice that's chosen for it" {
  tab = open_tab("/")
  tab.type("Coral’s voice", "Croak")
  tab.click("Play")
  expect Speaker.play.calls[0].args.notes.map(note => note.voice) == [:marimba, :croak]
}

// After the opening, every jump is backward until Fern's on the fifth beat.
test "a frog who's forced forward is accented, and each note lasts until its frog's next turn" {
  tab = open_tab("/")
  tab.click("Play")
  wait(1210ms)
  chords = Speaker.play.calls.map(call => call.args.notes)
  expect chords.map(notes => notes.map(note => note.strength.to_fixed(1)).join("+"))
    == ["1.0+1.0", "0.7", "0.7+0.7", "0.7", "1.0+0.7"]
  expect chords[0].map(note => note.seconds.to_fixed(2)) == ["0.30", "0.60"]
  expect chords[0].map(note => note.pan.to_fixed(2)) == ["0.26", "-0.17"]
}

test "pressing Play again and again leaves only one clock running" {
  tab = open_tab("/")
  for _ in 0..3 {
    tab.click("Play")
    tab.click("Pause")
  }

  tab.click("Play")
  wait(910ms)
  expect tab.is_visible("Beat 4 of 64")
}

test "a step stops the music and sounds just that beat" {
  tab = open_tab("/")
  tab.click("Play")
  tab.click("Next beat")
  wait(1s)
  expect tab.is_visible("Play") and heard() == ["1397+349", "1175"]
}

test "a resting frog is silent, and shuts its eyes" {
  tab = open_tab("/")
  for _ in 0..6 { tab.click("Next beat") }
  expect heard().last() == "1047"
  expect tab.count(css(".coral .frog .asleep")) == 1 and tab.count(css(".fern .asleep")) == 0
}

test "the tune starts over after its last beat" {
  tab = open_tab("/")
  tab.click("Previous beat")
  tab.click("Play")
  wait(310ms)
  expect tab.is_visible("Beat 1 of 64") and heard() == ["698", "1397+349"]
}

test "going back to the start while playing sounds the opening again" {
  tab = open_tab("/")
  tab.click("Play")
  wait(400ms)
  tab.click("Back to the start")
  wait(310ms)
  expect heard() == ["1397+349", "1175", "1397+349", "1175"]
}

test "the page stands up to random use" {
  set_time_limit(120s)
  tab = open_tab("/")
  tab.set_frame_rate(4)
  tab.click("Play")
  tab.run_random_steps(120)
}
