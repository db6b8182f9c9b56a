// A frog as the player sets it up: where it starts, how it jumps and how it sounds.
import json { Json }
import ./beat { BeatNumber }
import ./pad { Pad, pad_count }

// No longer jump fits in the pond, though a jump may grow past this.
pub const max_jump = pad_count - 1
pub const max_jumps = 12
pub const max_growth = 4
pub const max_rounds = 16
pub const max_pace = 4

pub type Jump = Int where 0 <= it <= max_jump
pub type Jumps = List<Jump> where 1 <= it.size <= max_jumps
pub type Growth = Int where 0 <= it <= max_growth
pub type Rounds = Int where 2 <= it <= max_rounds
pub type Pace = Int where 1 <= it <= max_pace

pub table Voice | label: Str {
  marimba       | "Marimba"
  harp          | "Harp"
  bell          | "Bell"
  flute         | "Flute"
  droplet       | "Droplet"
  croak         | "Croak"
}

pub table Character | label: Str | first_voice: Voice {
  fern              | "Fern"     | :marimba
  coral             | "Coral"    | :harp
  sunny             | "Sunny"    | :bell
  iris              | "Iris"     | :flute
}

pub data Frog {
  key character: Character,
  voice: Voice,
  home: Pad,
  jumps: Jumps,
  // Each round through the list adds this much to every jump.
  growth: Growth = 0,
  // After this many rounds, the jumps shrink back to how they were written.
  rounds: Rounds? = none,
  // The frog jumps once in this many beats.
  pace: Pace = 1,
  // This may be past the end of the tune.
  joins_on: BeatNumber = 1,
}

pub Voice is Json
pub Character is Json
pub Frog is Json

// How far a frog has got through its list. Both count from 0.
pub data Progress { round: Size, step: Size }

// Beat 0 is the landing at home, so the first jump lands on the beat that equals the pace. Before
// that, this is none.
pub fn Frog.progress(self, beat: Size) -> Progress? {
  claim (result is none) == (beat < @pace)
  claim if result is some(progress) {
    progress.round == @count_to(beat).round and progress.step == @count_to(beat).step
  }

  proof counting_divides(self, beat)
  if beat < @pace { return none }
  jumps_before = beat / @pace - 1
  round = jumps_before / @jumps.size
  Progress {
    round: if @rounds is some(rounds) { round % rounds } else { round },
    step: jumps_before % @jumps.size,
  }
}

// A 0 is a written pause, so it doesn't grow.
pub fn Frog.grown_jump(self, step: Size, round: Size) -> Size {
  if @jumps[step] == 0 { 0 } else { @jumps[step] + @growth * round }
}

// The length of the jump that would land on this beat, or 0 if there's none.
pub fn Frog.length_on(self, beat: Size) -> Size {
  claim result == @jump_due(beat)

  progress = @progress(beat) else return 0
  if beat % @pace == 0 { @grown_jump(progress.step, progress.round) } else { 0 }
}

pub type JumpsError = empty | too_many | not_a_jump(word: Text)

// Reads a list such as "3 5 2" or "3, 5, 2".
pub fn parse_jumps(text: Str) -> Jumps {
  var jumps = List<Jump>()
  for word in text.replace(",", " ").words() {
    number = word.parse_digits(10) else fail JumpsError.not_a_jump(word)
    jumps.push(Jump.of(number) else fail JumpsError.not_a_jump(word))
  }

  if jumps.is_empty() { fail JumpsError.empty }
  Jumps.of(jumps) else fail JumpsError.too_many
}

pub fn jumps_text(jumps: [Jump]) -> Text { jumps.map(jump => "{jump}").join(" ") }

// The rest of this file states the rule as a player would follow it: by counting, a beat at a time.

// The beats since the frog's latest turn, and which jump that was. Before its first, the step
// is -1.
pub spec data Count { waited: Int, step: Int, round: Int }

pub spec fn Frog.count_to(self, beat: Int) -> Count {
  claim result.waited >= 0 and -1 <= result.step < @jumps.size
  claim if result.step == -1 { result.waited == max(beat, 0) }

  if beat <= 0 { return Count { waited: 0, step: -1, round: 0 } }
  last = @count_to(beat - 1)
  if last.waited + 1 < @pace { return Count { ..last, waited: last.waited + 1 } }
  if last.step + 1 < @jumps.size { return Count { ..last, waited: 0, step: last.step + 1 } }
  shrinks_back = @rounds is some(rounds) and last.round + 1 == rounds
  Count { waited: 0, step: 0, round: if shrinks_back { 0 } else { last.round + 1 } }
}

// There's no jump on the opening beat, between a frog's turns, or for a written pause.
pub spec fn Frog.jump_due(self, beat: Int) -> Int {
  count = @count_to(beat)
  if beat <= 0 or count.waited > 0 or @jumps[count.step] == 0 { return 0 }
  @jumps[count.step] + count.round * @growth
}

proof fn counting_divides(frog: Frog, beat: Int) {
  require beat >= 0

  spec count = frog.count_to(beat)
  spec jumps_before = beat / frog.pace - 1
  spec round = jumps_before / frog.jumps.size
  claim count.waited == beat % frog.pace
  claim if beat < frog.pace {
    count.step == -1 and count.round == 0
  } else {
    count.step == jumps_before % frog.jumps.size
      and count.round == if frog.rounds is some(rounds) { round % rounds } else { round }
  }

  if beat > 0 { counting_divides(frog, beat - 1) }
}
