// Everything that the player has chosen. The tune follows from this alone.
import json { Json }
import ./frog { Character, Frog }
import ./pond { Pad, SinkBeats, pad_count }
import ./scale { Scale }

pub const max_frogs = 4
pub const min_beats = 16
pub const max_beats = 128
pub const min_tempo = 60
pub const max_tempo = 400

pub type Beats = Int where min_beats <= it <= max_beats
pub type Tempo = Int where min_tempo <= it <= max_tempo
pub type Frogs = List<Frog> where 1 <= it.size <= max_frogs

pub type Score {
  pub readonly frogs: Frogs,
  pub readonly stones: List<Pad> = [],
  pub sink_beats: SinkBeats,
  pub beats: Beats,
  pub tempo: Tempo,
  pub scale: Scale,
}
  claim are_apart(@frogs)
  // allow(slow-guard): a list that's longer than the pond fails at its first repeat.
  claim every a in 0..@stones.size {
    every b in 0..a { @stones[a] != @stones[b] }
  }
  claim every frog in @frogs { not @stones.has(frog.home) }

pub Score is Json

// Each frog has a name and a home of its own.
fn are_apart(frogs: [Frog]) -> Bool {
  every a in 0..frogs.size {
    every b in 0..a {
      frogs[a].home != frogs[b].home and frogs[a].character != frogs[b].character
    }
  }
}

pub fn Score.new(
  take frogs: Frogs,
  sink_beats: SinkBeats = 6,
  beats: Beats = 64,
  tempo: Tempo = 240,
  scale: Scale = :pentatonic,
) -> Score {
  require are_apart(frogs)

  Score { frogs, sink_beats, beats, tempo, scale }
}

pub fn Score.beat_seconds(self) -> F64 { 60.0 / F64(@tempo) }

// They're the same pond, though its stones may have been dropped in another order.
pub fn Score.is_like(self, other: Score) -> Bool {
  spec has_same_rest = Score { ..self, stones: [] } == Score { ..other, stones: [] }
  claim result == (has_same_rest and is_permutation(@stones, other.stones))

  Score { ..self, stones: @stones.sorted() } == Score { ..other, stones: other.stones.sorted() }
}

// The frog whose home this is.
pub fn Score.resident(self, pad: Pad) -> Character? {
  @frogs.first_where(frog => frog.home == pad)?.character
}

pub fn Score.is_vacant(self, pad: Pad) -> Bool { not @stones.has(pad) and @resident(pad) is none }

// Drops a stone on the pad, or lifts the one that's there. A frog's home can't take one.
pub fn Score.toggle_stone(edit self, pad: Pad) {
  spec is_home = any frog in old @frogs { frog.home == pad }
  claim identical(self, Score { ..old self, stones: @stones })
  claim @stones.has(pad) == (not is_home and not (old @stones).has(pad))
  claim every other: Pad {
    other == pad or @stones.has(other) == (old @stones).has(other)
  }

  if @is_vacant(pad) { @stones.push(pad) } else { @stones.retain(stone => stone != pad) }
}

pub fn Score.lift_stones(edit self) {
  claim identical(self, Score { ..old self, stones: [] })

  @stones.clear()
}

// Replaces the frog of the same character, unless it would move to a pad that's in use.
pub fn Score.update_frog(edit self, take frog: Frog) {
  spec new = old frog
  spec is_in_use = (old @stones).has(new.home)
    or any other in old @frogs { other.home == new.home and other.character != new.character }

  claim identical(self, Score { ..old self, frogs: @frogs }) and @frogs.size == old @frogs.size
  claim every row, was in old @frogs {
    @frogs[row] == if was.character == new.character and not is_in_use { new } else { was }
  }

  at = @frogs.find_where(other => other.character == frog.character) else return
  if frog.home == @frogs[at].home or @is_vacant(frog.home) { @frogs[at] = frog }
}

// The frog who would join next, if there's room. It starts as far from the others as it can.
pub fn Score.newcomer(self) -> Frog? {
  character = try Character.all.first_where(it => @frogs.all(frog => frog.character != it))
  vacant = List.filled_by(pad_count, pad => Pad(pad)).filter(pad => @is_vacant(pad))
  home = try vacant.max_by(pad => @elbow_room(pad))
  Frog { character, voice: character.first_voice, home, jumps: [4, 2, 7], pace: 2 }
}

// The distance to the nearest home or bank.
fn Score.elbow_room(self, pad: Pad) -> Int {
  var room = min(pad + 1, pad_count - pad)
  for frog in @frogs { room = min(room, (frog.home - pad).abs()) }

  room
}

pub fn Score.add_frog(edit self) {
  // The frogs who were there keep their rows, and so their places in the first queue.
  claim identical(self, Score { ..old self, frogs: @frogs })
  claim @frogs.starts_with(old @frogs) and @frogs.size <= old @frogs.size + 1

  // One joins whenever there's a pad for it, and a character who isn't here yet.
  spec has_pad = any pad: Pad { old @is_vacant(pad) }
  spec has_character = any absent: Character { (old @frogs).all(frog => frog.character != absent) }
  claim (@frogs.size > old @frogs.size) == (has_pad and has_character)

  if @newcomer() is some(frog) { @frogs.push(frog) }
}

// The last frog stays.
pub fn Score.remove_frog(edit self, character: Character) {
  claim identical(self, Score { ..old self, frogs: @frogs })
  claim @frogs == (old @frogs).filter(frog => frog.character != character or old @frogs.size == 1)

  at = @frogs.find_where(frog => frog.character == character) else return
  if @frogs.size > 1 { _ = @frogs.remove(at) }
}
