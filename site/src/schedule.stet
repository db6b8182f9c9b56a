// Which pads have a stone on which beats.
import json { Json }
import ./beat { Beat, BeatNumber, max_beats }
import ./pad { Pad, all_pads, pad_count }
import ./passage { Passage, whole_tune }

// Nothing records how the stones were dropped, so the same stones are always the same value.
pub type Schedule { rows: [[Bool; max_beats]; pad_count] }

pub fn Schedule.new() -> Schedule {
  claim every pad: Pad { not result.has_in(pad, whole_tune) }

  Schedule { rows: [[false; max_beats]; pad_count] }
}

pub fn Schedule.has(self, pad: Pad, beat: Beat) -> Bool { @rows[pad][beat] }

pub fn Schedule.has_in(self, pad: Pad, passage: Passage) -> Bool {
  any beat in passage.first..=passage.last { @has(pad, beat) }
}

// How many pads have a stone on any beat of the passage.
pub fn Schedule.count_in(self, passage: Passage) -> Size {
  all_pads.count(pad => @has_in(pad, passage))
}

pub fn Schedule.pads_on(self, beat: Beat) -> List<Pad> {
  claim every pad: Pad { result.has(pad) == @has(pad, beat) }
  claim result == range_list(0, pad_count).filter(pad => @has(pad, beat))

  var pads = List<Pad>()
  for pad in 0..pad_count {
    if @has(pad, beat) { pads.push(pad) }
  }

  pads
}

pub proof fn Schedule.lists_alike(self, other: Schedule, beat: Beat) {
  require every pad: Pad { @has(pad, beat) == other.has(pad, beat) }
  claim @pads_on(beat) == other.pads_on(beat)

  filter_same(range_list(0, pad_count), pad => @has(pad, beat), pad => other.has(pad, beat))
}

pub fn Schedule.set(edit self, pad: Pad, passage: Passage, has_stone: Bool) {
  claim every other: Pad {
    every beat: Beat {
      is_set = other == pad and passage.has(beat)
      @has(other, beat) == if is_set { has_stone } else { (old self).has(other, beat) }
    }
  }

  @rows[pad][passage.first..=passage.last].fill(has_stone)
}

// Each time that the pad's stone comes and goes, in order.
pub fn Schedule.stays(self, pad: Pad) -> List<Passage> {
  claim every beat: Beat {
    @has(pad, beat) == any stay in result { stay.has(beat) }
  }

  var stays = List<Passage>(), first = 0
  for beat in 0..max_beats {
    invariant 0 <= first <= beat and every earlier in first..beat { @has(pad, earlier) }
    invariant every earlier in 0..beat {
      is_unfinished = earlier >= first and beat < max_beats and @has(pad, beat)
      if @has(pad, earlier) {
        is_unfinished or any stay in stays { stay.has(earlier) }
      }
    }

    if not @has(pad, beat) {
      first = beat + 1
    } else if beat == max_beats - 1 or not @has(pad, beat + 1) {
      stays.push(Passage { first, last: beat })
    }
  }

  stays
}

// A stone as it's written in a link or in storage.
pub data Stone { pad: Pad, from: BeatNumber, to: BeatNumber } where from <= to

pub Stone is Json

pub Schedule is StandIn {
  fn stand_in(self) -> List<Stone> {
    var stones = List<Stone>()
    for pad in 0..pad_count {
      for stay in @stays(pad) {
        stones.push(Stone { pad, from: stay.first + 1, to: stay.last + 1 })
      }
    }

    stones
  }

  rejection = "must not have two stones on a pad at once"

  fn from_stand_in(take stones: List<Stone>) -> Schedule? {
    var schedule = Schedule()
    for stone in stones {
      stay = Passage { first: stone.from - 1, last: stone.to - 1 }
      if schedule.has_in(stone.pad, stay) { return none }
      schedule.set(stone.pad, stay, true)
    }

    schedule
  }
}
