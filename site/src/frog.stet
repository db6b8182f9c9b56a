// A frog as the player sets it up: where it starts, how it jumps and how it sounds.
import json { Json }
import ./pond { Pad, pad_count }

// No longer jump fits in the pond, though a jump may grow past this.
pub const max_jump = pad_count - 1
pub const max_jumps = 12
pub const max_growth = 4
pub const max_rounds = 16
pub const max_pace = 4

pub type Jump = Int where 0 <= it <= max_jump
pub type Jumps = List<Jump> where 1 <= it.size <= max_jumps
pub type Growth = Int where 0 <= it <= max_growth
pub type Rounds = Int where 2 <= it <= max_rounds
pub type Pace = Int where 1 <= it <= max_pace

pub table Voice | label: Str {
  marimba       | "Marimba"
  harp          | "Harp"
  bell          | "Bell"
  flute         | "Flute"
  droplet       | "Droplet"
  croak         | "Croak"
}

pub table Character | label: Str | first_voice: Voice {
  fern              | "Fern"     | :marimba
  coral             | "Coral"    | :harp
  sunny             | "Sunny"    | :bell
  iris              | "Iris"     | :flute
}

pub data Frog {
  key character: Character,
  voice: Voice,
  home: Pad,
  jumps: Jumps,
  // Each round through the list adds this much to every jump.
  growth: Growth = 0,
  // After this many rounds, the jumps shrink back to how they were written.
  rounds: Rounds? = none,
  // The frog jumps once in this many beats.
  pace: Pace = 1,
}

pub Voice is Json
pub Character is Json
pub Frog is Json

// How far a frog has got through its list. Both count from 0.
pub data Progress { round: Size, step: Size }

// Beat 0 is the landing at home, so the first jump lands on the beat that equals the pace. Before
// that, this is none.
pub fn Frog.progress(self, beat: Size) -> Progress? {
  if beat < @pace { return none }
  jumps_before = beat / @pace - 1
  round = jumps_before / @jumps.size
  Progress {
    round: if @rounds is some(rounds) { round % rounds } else { round },
    step: jumps_before % @jumps.size,
  }
}

// A 0 is a written pause, so it doesn't grow.
pub fn Frog.grown_jump(self, step: Size, round: Size) -> Size {
  if @jumps[step] == 0 { 0 } else { @jumps[step] + @growth * round }
}

// The length of the jump that would land on this beat, or 0 if there's none.
pub fn Frog.length_on(self, beat: Size) -> Size {
  progress = @progress(beat) else return 0
  if beat % @pace == 0 { @grown_jump(progress.step, progress.round) } else { 0 }
}

pub type JumpsError = empty | too_many | not_a_jump(word: Text)

// Reads a list such as "3 5 2" or "3, 5, 2".
pub fn parse_jumps(text: Str) -> Jumps {
  var jumps = List<Jump>()
  for word in text.replace(",", " ").words() {
    number = word.parse_digits(10) else fail JumpsError.not_a_jump(word)
    jumps.push(Jump.of(number) else fail JumpsError.not_a_jump(word))
  }

  if jumps.is_empty() { fail JumpsError.empty }
  Jumps.of(jumps) else fail JumpsError.too_many
}

pub fn jumps_text(jumps: [Jump]) -> Text { jumps.map(jump => "{jump}").join(" ") }
