// Everything that the player has chosen. The tune follows from this alone.
import json { Json }
import ./beat { Beat, Beats }
import ./frog { Character, Frog }
import ./pad { Pad, all_pads, pad_count }
import ./passage { Passage, whole_tune }
import ./pond { SinkBeats }
import ./scale { Scale }
import ./schedule { Schedule }

pub const max_frogs = 4
pub const min_tempo = 60
pub const max_tempo = 400

pub type Tempo = Int where min_tempo <= it <= max_tempo
pub type Frogs = List<Frog> where 1 <= it.size <= max_frogs

pub type Score {
  pub readonly frogs: Frogs,
  pub readonly stones: Schedule = Schedule(),
  pub sink_beats: SinkBeats,
  pub beats: Beats,
  pub tempo: Tempo,
  pub scale: Scale,
}
  claim are_apart(@frogs)
  claim every frog in @frogs { not @stones.has_in(frog.home, whole_tune) }

pub Score is Json {
  is_saved = true
  version = 2

  fn upgrade(take was: ScoreV1) -> Score {
    claim every pad: Pad {
      every beat: Beat { result.stones.has(pad, beat) == (old was).stones.has(pad) }
    }

    var stones = Schedule()
    for at, stone in was.stones {
      invariant every pad: Pad {
        every beat: Beat { stones.has(pad, beat) == was.stones[..at].has(pad) }
      }

      stones.set(stone, whole_tune, true)
    }

    Score {
      frogs: was.frogs,
      stones,
      sink_beats: was.sink_beats,
      beats: was.beats,
      tempo: was.tempo,
      scale: was.scale,
    }
  }
}

// A score as it was linked to and saved before there were passages.
type ScoreV1 {
  frogs: Frogs,
  stones: List<Pad> = [],
  sink_beats: SinkBeats,
  beats: Beats,
  tempo: Tempo,
  scale: Scale,
}
  claim are_apart(@frogs)
  // allow(slow-guard): a list that's longer than the pond fails at its first repeat.
  claim every a in 0..@stones.size {
    every b in 0..a { @stones[a] != @stones[b] }
  }
  claim every frog in @frogs { not @stones.has(frog.home) }

pub ScoreV1 is Json

// Each frog has a name and a home of its own.
fn are_apart(frogs: [Frog]) -> Bool {
  every a in 0..frogs.size {
    every b in 0..a {
      frogs[a].home != frogs[b].home and frogs[a].character != frogs[b].character
    }
  }
}

pub fn Score.new(
  take frogs: Frogs,
  sink_beats: SinkBeats = 6,
  beats: Beats = 64,
  tempo: Tempo = 240,
  scale: Scale = :pentatonic,
) -> Score {
  require are_apart(frogs)

  Score { frogs, sink_beats, beats, tempo, scale }
}

pub fn Score.beat_seconds(self) -> F64 { 60.0 / F64(@tempo) }

// The frog whose home this is.
pub fn Score.resident(self, pad: Pad) -> Character? {
  @frogs.first_where(frog => frog.home == pad)?.character
}

// The pad could become a home: it's nobody's yet, and has no stone on any beat.
pub fn Score.is_vacant(self, pad: Pad) -> Bool {
  not @stones.has_in(pad, whole_tune) and @resident(pad) is none
}

// Lifts the pad's stone for the passage if it has one on any of those beats, and otherwise drops
// one for them all. A frog's home can't take one.
pub fn Score.toggle_stone(edit self, pad: Pad, passage: Passage) {
  spec is_home = any frog in old @frogs { frog.home == pad }
  spec had_stone = any beat: Beat { passage.has(beat) and (old @stones).has(pad, beat) }
  claim identical(self, Score { ..old self, stones: @stones })
  claim every other: Pad {
    every beat: Beat {
      if other == pad and passage.has(beat) {
        @stones.has(pad, beat) == (not is_home and not had_stone)
      } else {
        @stones.has(other, beat) == (old @stones).has(other, beat)
      }
    }
  }

  @stones.set(pad, passage, @would_drop(pad, passage))
}

pub fn Score.would_drop(self, pad: Pad, passage: Passage) -> Bool {
  not @stones.has_in(pad, passage) and @resident(pad) is none
}

pub fn Score.lift_stones(edit self, passage: Passage) {
  claim identical(self, Score { ..old self, stones: @stones })
  claim every pad: Pad {
    every beat: Beat {
      @stones.has(pad, beat) == ((old @stones).has(pad, beat) and not passage.has(beat))
    }
  }

  for pad in 0..pad_count { @stones.set(pad, passage, false) }
}

// Replaces the frog of the same character, unless it would move to a pad that's in use.
pub fn Score.update_frog(edit self, take frog: Frog) {
  spec new = old frog
  spec is_in_use = (old @stones).has_in(new.home, whole_tune)
    or any other in old @frogs { other.home == new.home and other.character != new.character }

  claim identical(self, Score { ..old self, frogs: @frogs }) and @frogs.size == old @frogs.size
  claim every row, was in old @frogs {
    @frogs[row] == if was.character == new.character and not is_in_use { new } else { was }
  }

  at = @frogs.find_where(other => other.character == frog.character) else return
  if frog.home == @frogs[at].home or @is_vacant(frog.home) { @frogs[at] = frog }
}

// The frog who would join next, if there's room. It starts as far from the others as it can.
pub fn Score.newcomer(self) -> Frog? {
  character = try Character.all.first_where(it => @frogs.all(frog => frog.character != it))
  vacant = all_pads.filter(pad => @is_vacant(pad))
  home = try vacant.max_by(pad => @elbow_room(pad))
  Frog { character, voice: character.first_voice, home, jumps: [4, 2, 7], pace: 2 }
}

// The distance to the nearest home or bank.
fn Score.elbow_room(self, pad: Pad) -> Int {
  var room = min(pad + 1, pad_count - pad)
  for frog in @frogs { room = min(room, (frog.home - pad).abs()) }

  room
}

pub fn Score.add_frog(edit self) {
  // The frogs who were there keep their rows, and so their places in the first queue.
  claim identical(self, Score { ..old self, frogs: @frogs })
  claim @frogs.starts_with(old @frogs) and @frogs.size <= old @frogs.size + 1

  // One joins whenever there's a pad for it, and a character who isn't here yet.
  spec has_pad = any pad: Pad { old @is_vacant(pad) }
  spec has_character = any absent: Character { (old @frogs).all(frog => frog.character != absent) }
  claim (@frogs.size > old @frogs.size) == (has_pad and has_character)

  if @newcomer() is some(frog) { @frogs.push(frog) }
}

// The last frog stays.
pub fn Score.remove_frog(edit self, character: Character) {
  claim identical(self, Score { ..old self, frogs: @frogs })
  claim @frogs == (old @frogs).filter(frog => frog.character != character or old @frogs.size == 1)

  at = @frogs.find_where(frog => frog.character == character) else return
  if @frogs.size > 1 { _ = @frogs.remove(at) }
}
