import test_tabs { BrowserTab, css, open_tab, wait }
import ./notes { Note }
import ./testing/tabs { choose, pad_of, set_passage }

type SilentSpeaker {}

SilentSpeaker is Speaker {
  fn play(self, _notes: [Note], _delay: Duration) {}
}

with test_tabs, Speaker = SilentSpeaker {}

// Each chord that has been played, as its pitches in whole hertz.
fn heard() -> List<Text> {
  Speaker.play.calls
    .map(call => call.args.notes.map(note => note.hertz.to_fixed(0)).join("+"))
    .filter(chord => not chord.is_empty())
}

// The first pond has a beat every 300 ms. It opens F6 and F4, D6, G5 and F3, G4, A4 and C3.
test "playing sounds each landing once, in time" {
  tab = open_tab("/")
  wait(1s)
  expect heard() == []
  tab.click("Play")
  wait(1190ms)
  expect tab.is_visible("Beat 4 of 64")
  wait(20ms)
  expect tab.is_visible("Beat 5 of 64")
  expect heard() == ["1397+349", "1175", "784+175", "392", "440+131"]
}

test "a pause in midair puts the frog back on its pad, and playing goes on from there" {
  tab = open_tab("/")
  tab.click("Play")
  wait(480ms)
  expect 16.0 < pad_of(tab, "fern") < 19.0
  tab.click("Pause")
  wait(2s)
  expect pad_of(tab, "fern") == 19.0 and tab.is_visible("Beat 2 of 64")
  tab.click("Play")
  wait(310ms)
  expect heard() == ["1397+349", "1175", "784+175"]
}

test "a pause just before a landing doesn't play its note twice" {
  tab = open_tab("/")
  tab.click("Play")
  wait(560ms)
  tab.click("Pause")
  tab.click("Play")
  wait(310ms)
  expect heard() == ["1397+349", "1175", "784+175", "392"]
}

test "whenever the music is paused, the frogs have made just the landings that were heard" {
  set_time_limit(120s)
  tune: List<Text> = ["1397+349", "1175", "784+175", "392", "440+131"]
  tab = open_tab("/")
  tab.click("Play")
  wait(305ms + 20ms * each(0..15))
  for button in ["Pause", "Play", each("Pause", "Next beat")] {
    tab.click(button)
    expect heard() == tune[..heard().size] and tab.is_visible("Beat {heard().size} of 64")
    wait(270ms)
  }
}

test "between beats, an arc follows the frog and the timeline's playhead glides" {
  tab = open_tab("/")
  tab.click("Play")
  wait(480ms)
  place = (tab.attribute(css(".fern .frog"), "transform") else "")
    .replace("translate(", "")
    .replace(")", "")
  expect tab.attribute(css(".fern .wake"), "d") == "M800.0 190.0A60.0 61.0 0 0 0 {place}"
  expect 1.5 < ((tab.attribute(css(".playhead"), "x1") else "").to_float() else 0.0) < 1.65
}

test "a frog flips over on a backward jump, and not on a forward one" {
  tab = open_tab("/")
  tab.type("Beat", "4")
  tab.click("Play")
  wait(180ms)
  expect tab.count(css(".coral .backflip")) == 1 and tab.count(css(".fern .backflip")) == 0
}

test "each frog plays in the voice that's chosen for it" {
  tab = open_tab("/")
  tab.type("Coral’s voice", "Croak")
  tab.click("Play")
  expect Speaker.play.calls[0].args.notes.map(note => note.voice) == [:marimba, :croak]
}

// After the opening, every jump is backward until Fern's on the fifth beat.
test "a frog who's forced forward is accented, and each note lasts until its frog's next turn" {
  tab = open_tab("/")
  tab.click("Play")
  wait(1210ms)
  chords = Speaker.play.calls.map(call => call.args.notes)
  expect chords.map(notes => notes.map(note => note.strength.to_fixed(1)).join("+"))
    == ["1.0+1.0", "0.7", "0.7+0.7", "0.7", "1.0+0.7"]
  expect chords[0].map(note => note.seconds.to_fixed(2)) == ["0.30", "0.60"]
  expect chords[0].map(note => note.pan.to_fixed(2)) == ["0.26", "-0.17"]
}

test "pressing Play again and again leaves only one clock running" {
  tab = open_tab("/")
  for _ in 0..3 {
    tab.click("Play")
    tab.click("Pause")
  }

  tab.click("Play")
  wait(910ms)
  expect tab.is_visible("Beat 4 of 64")
}

test "a step stops the music and sounds just that beat" {
  tab = open_tab("/")
  tab.click("Play")
  tab.click("Next beat")
  wait(1s)
  expect tab.is_visible("Play") and heard() == ["1397+349", "1175"]
}

test "a resting frog is silent, and shuts its eyes" {
  tab = open_tab("/")
  for _ in 0..6 { tab.click("Next beat") }
  expect heard().last() == "1047"
  expect tab.count(css(".coral .frog .asleep")) == 1 and tab.count(css(".fern .asleep")) == 0
}

test "the tune starts over after its last beat" {
  tab = open_tab("/")
  tab.click("Previous beat")
  tab.click("Play")
  wait(310ms)
  expect tab.is_visible("Beat 1 of 64") and heard() == ["698", "1397+349"]
}

test "going back to the start while playing sounds the opening again" {
  tab = open_tab("/")
  tab.click("Play")
  wait(400ms)
  tab.click("Back to the start")
  wait(310ms)
  expect heard() == ["1397+349", "1175", "1397+349", "1175"]
}

// Beats 33 to 35 of the first pond are A4 with A5, G4, and D5 with F6.
const passage_chords: List<Text> = ["440+880", "392", "587+1397"]

fn open_repeating(from: Int, to: Int) -> BrowserTab {
  tab = open_tab("/")
  set_passage(tab, from, to)
  expect tab.attribute("Repeat passage", "aria-pressed") == "false"
  tab.click("Repeat passage")
  tab
}

test "Play goes round a repeating passage in time, and carries on once the repeat is off" {
  tab = open_repeating(33, 35)
  tab.click("Play")
  wait(10ms)
  for count in 0..7 {
    for pause in [280ms, 20ms] {
      expect tab.is_visible("Beat {33 + count % 3} of 64")
      wait(pause)
    }
  }

  expect heard() == passage_chords + passage_chords + passage_chords[..2]
  tab.click("Repeat passage")
  wait(600ms)
  expect tab.is_visible("Beat 36 of 64")
}

test "a passage of one beat repeats, at either end of the tune" {
  (only, chord) = each((1, "1397+349"), (64, "698"))
  tab = open_repeating(only, only)
  tab.click("Play")
  wait(610ms)
  expect tab.is_visible("Beat {only} of 64") and heard() == List.filled(3, Text(chord))
}

test "stepping ignores the repeat, but playing from outside the passage goes to its first beat" {
  tab = open_repeating(33, 35)
  tab.type("Beat", "35")
  tab.click("Next beat")
  expect tab.is_visible("Beat 36 of 64")
  tab.click("Back to the start")
  expect tab.is_visible("Beat 1 of 64")
  tab.click("Play")
  tab.type("Beat", "50")
  wait(610ms)
  tab.click("Back to the start")
  expect heard()[1..] == [0, 0, 1, 0].map(at => passage_chords[at])
}

test "turning the repeat off just before a landing lands on the beat that's heard" {
  tab = open_repeating(33, 35)
  tab.click("Play")
  wait(870ms)
  tab.click("Repeat passage")
  wait(340ms)
  expect tab.is_visible("Beat 34 of 64") and heard() == passage_chords + passage_chords[..2]
}

test "as a passage starts over, the frogs fade where they are and don't leap from elsewhere" {
  tab = open_repeating(33, 35)
  tab.click("Play")
  wait(780ms)
  expect pad_of(tab, "fern") == 14.0 and pad_of(tab, "coral") == 20.0
  expect tab.count(css(".leaving")) == 2 and tab.count(css(".wake")) == 0
}

test "cutting off a repeating passage, or opening another pond, leaves the whole tune playing" {
  tab = open_repeating(33, 35)
  tab.click("Play")
  wait(270ms)
  tab.type("Start over after", "16")
  wait(340ms)
  expect tab.is_visible("Beat 2 of 16")
  set_passage(tab, 9, 12)
  choose(tab, "Rivals")
  expect tab.is_visible("Beat 1 of 64") and tab.is_visible("Pause")
}

test "Enter turns the repeat on, and Space then starts the music" {
  tab = open_tab("/")
  tab.press_in("Repeat passage", "enter")
  tab.press("space")
  expect tab.attribute("Repeat passage", "aria-pressed") == "true" and tab.is_visible("Pause")
}

test "a passage that repeats across a frog's joining has her landing each time round" {
  tab = open_repeating(24, 25)
  tab.type("Coral joins on", "25")
  tab.click("Play")
  wait(10ms)
  for frogs in [1, 2, 1, 2] {
    expect tab.count(css(".frog")) == frogs
    wait(300ms)
  }

  expect heard() == ["98", "131+349", "98", "131+349", "98"]
}

test "a tune whose frogs all join later opens in silence, and is no longer for it" {
  tab = open_tab("/")
  for name in ["Fern", "Coral"] { tab.type("{name} joins on", "9") }
  tab.click("Play")
  wait(2110ms)
  expect tab.is_visible("Beat 8 of 64") and heard() == [] and tab.count(css(".frog")) == 0
  wait(600ms)
  expect heard() == ["1397+349", "1175"]
}

// README.md gives this as a known limit. Beat 25 has Coral's first note, and 26 is Fern's F2 alone.
test "Play doesn't sound a beat that was just chosen on the timeline" {
  tab = open_tab("/")
  tab.type("Coral joins on", "25")
  tab.type("Beat", "25")
  tab.click("Play")
  wait(310ms)
  expect tab.is_visible("Beat 26 of 64") and heard() == ["87"]
}

test "the page stands up to random use" {
  set_time_limit(120s)
  tab = open_tab("/")
  tab.set_frame_rate(4)
  tab.click("Play")
  tab.run_random_steps(120)
}
