// A tune is the pond on every beat, worked out from the score before any of it is played.
import ./beat { Beat, max_beats }
import ./frog { Frog }
import ./pad { Pad }
import ./pond { Move, Pond }
import ./score { Score }

pub fn compose(score: Score) -> List<Pond> {
  claim never panics
  claim terminates
  claim result.size == score.beats and result[0] == opening(score)
  claim every pond in result { pond.moves.size == score.frogs.size }

  // A stone lies on its pad on just its beats, once any frog who was there has left.
  claim every beat, pond in result {
    every pad: Pad {
      pond.stones.has(pad) == (score.stones.has(pad, beat) and not pond.has_frog(pad))
    }
  }

  // No frog lands on a pad on any of its stone's beats, even while the stone is waiting.
  claim every beat, pond in result {
    every pad: Pad { not (score.stones.has(pad, beat) and pond.has_landing(pad)) }
  }

  // On the first beat each frog who joins then lands at home, and the queue is in the rows' order.
  claim every at, frog in score.frogs {
    result[0].moves[at] == Move {
      from: frog.home,
      to: frog.home,
      length: 0,
      choice: if frog.joins_on == 1 { :start } else { :away(frog.joins_on - 1) },
    } and result[0].queue[at] == at
  }

  claim every beat in 1..result.size {
    result[beat] == play_beat(score.frogs, score.stones.pads_on(beat), result[beat - 1], beat)
  }

  claim every beat in 1..result.size {
    result[beat - 1].with_stones(score.stones.pads_on(beat)).leads_to(result[beat])
  }

  // Each frog tries the jump that its list, its growth and its pace call for, counting from
  // its landing at home.
  claim every pond in result {
    every at, frog in score.frogs { pond.moves[at].length == frog.jump_due(pond.ages[at]) }
  }

  claim every beat in 1..result.size {
    every at, frog in score.frogs {
      joins_by_rule(frog, at, beat, result[beat - 1], result[beat])
    }
  }

  claim every beat, pond in result { keeps_count(score.frogs, pond, beat) }

  // A frog who joins on the first beat is in the pond throughout, and counts from the tune's start.
  claim every beat, pond in result {
    every at, frog in score.frogs {
      if frog.joins_on == 1 {
        pond.moves[at].is_in_pond() and pond.moves[at].length == frog.jump_due(beat)
      }
    }
  }

  claim every pad: Pad { sinks_by_rule(result, pad, score.sink_beats) }
  claim competes_by_rule(result, score.frogs.size)

  var tune: List<Pond> = [opening(score)]
  for beat in 1..score.beats {
    invariant tune.size == beat and tune[beat - 1].sink_beats == score.sink_beats
    invariant competes_by_rule(tune, score.frogs.size)
    invariant every at, pond in tune { keeps_count(score.frogs, pond, at) }
    invariant every pad: Pad { sinks_by_rule(tune, pad, score.sink_beats) }
    invariant every at, pond in tune {
      every pad: Pad { not (score.stones.has(pad, at) and pond.has_landing(pad)) }
    }

    tune.push(play_beat(score.frogs, score.stones.pads_on(beat), tune[beat - 1], beat))
  }

  tune
}

fn opening(score: Score) -> Pond {
  delays = score.frogs.map(frog => Size(frog.joins_on - 1))
  Pond(score.frogs.map(frog => frog.home), delays, score.stones.pads_on(0), score.sink_beats)
}

// The beat's stones are laid, the frogs jump, and then any stone whose frog has left is laid too.
fn play_beat(frogs: [Frog], due: [Pad], before: Pond, beat: Beat) -> Pond {
  proved require keeps_count(frogs, before, beat - 1)
  proved require every frog in frogs { not due.has(frog.home) }
  claim never panics
  claim keeps_count(frogs, result, beat)
  claim every at, frog in frogs { joins_by_rule(frog, at, beat, before, result) }
  claim result.moves.size == before.moves.size and result.sink_beats == before.sink_beats
  claim every at, frog in frogs { result.moves[at].length == frog.jump_due(result.ages[at]) }
  claim every pad: Pad {
    if result.has_landing(pad) {
      before.depths[pad] <= 1 and result.depths[pad] == before.sink_beats
    } else {
      result.depths[pad] == max(before.depths[pad] - 1, 0)
    }
  }

  claim follows_turns(before, result) and before.with_stones(due).leads_to(result)
  claim every pad: Pad { not (due.has(pad) and result.has_landing(pad)) }

  pond = before.with_stones(due).next(lengths_after(frogs, before)).with_stones(due)
  proof same_stones_were_met(before, pond, due)
  prove before.with_stones(pond.stones) == before.with_stones(due)
  pond
}

// A stone that's still waiting after a beat was waiting before it. So the stones that the frogs met
// can be told from those that lie there afterward.
proof fn same_stones_were_met(before: Pond, after: Pond, due: [Pad]) {
  require every pad in due { before.has_frog(pad) or not after.has_frog(pad) }
  claim due.filter(pad => not after.has_frog(pad)).filter(pad => not before.has_frog(pad))
    == due.filter(pad => not before.has_frog(pad))

  if due.size > 0 { same_stones_were_met(before, after, due[..due.size - 1]) }
}

fn lengths_after(frogs: [Frog], before: Pond) -> List<Size> {
  proved require before.ages.size == frogs.size and every age in before.ages { age < max_beats }
  claim never panics

  List.filled_by(frogs.size, at => {
    if before.moves[at].is_in_pond() { frogs[at].length_on(before.ages[at] + 1) } else { 0 }
  })
}

// The beat on which the frog really joins, which may be later than its setting.
pub fn first_landing(tune: [Pond], frog: Size) -> Size? {
  require every pond in tune { frog < pond.moves.size }
  claim never panics
  claim if result is some(beat) { beat < tune.size and tune[beat].moves[frog].lands() }
  claim every beat in 0..(result else tune.size) { not tune[beat].moves[frog].lands() }

  tune.find_where(pond => pond.moves[frog].lands())
}

// What a row gives as the reason. A frog is never early, and on each beat that it's late its home
// has a frog on it or is sunk.
pub proof fn only_its_home_makes_a_frog_late(score: Score, at: Size, beat: Size) {
  require at < score.frogs.size and beat < score.beats

  spec tune = compose(score)
  spec frog = score.frogs[at]
  spec landing = first_landing(tune, at) else score.beats
  claim if beat == landing { beat + 1 >= frog.joins_on }
  claim if beat < landing { not tune[beat].moves[at].is_in_pond() }
  claim if frog.joins_on <= beat + 1 <= landing {
    beat > 0 and (tune[beat - 1].has_frog(frog.home) or tune[beat - 1].depths[frog.home] > 1)
  }

  if beat > 0 { only_its_home_makes_a_frog_late(score, at, beat - 1) }
}

// Changing the stones from some beat onward changes nothing before it.
pub proof fn stones_leave_the_past_alone(score: Score, other: Score, beat: Beat) {
  require beat < score.beats and other.beats == score.beats
  require other.frogs == score.frogs and other.sink_beats == score.sink_beats
  require every pad: Pad {
    every earlier in 0..=beat {
      other.stones.has(pad, earlier) == score.stones.has(pad, earlier)
    }
  }

  claim compose(other)[beat] == compose(score)[beat]

  score.stones.lists_alike(other.stones, beat)
  if beat > 0 { stones_leave_the_past_alone(score, other, beat - 1) }
}

// A frog lands at home on the first beat, from its own onward, when no frog was on that pad and
// it's afloat. Until then it's silent and isn't in the pond. After that it stays, and counts the
// beats.
spec fn joins_by_rule(frog: Frog, at: Int, beat: Int, before: Pond, pond: Pond) -> Bool {
  move = pond.moves[at]
  if before.moves[at].is_in_pond() {
    return move.is_in_pond() and pond.ages[at] == before.ages[at] + 1
  }

  if beat + 1 >= frog.joins_on
      and not before.has_frog(frog.home)
      and before.depths[frog.home] <= 1 {
    move.choice is :start and move.note() == frog.home and pond.ages[at] == 0
  } else {
    not move.is_in_pond() and not move.lands()
  }
}

// No frog joins early, and one who hasn't joined is counting down to its beat.
spec fn keeps_count(frogs: [Frog], pond: Pond, beat: Int) -> Bool {
  pond.moves.size == frogs.size and every at, frog in frogs {
    (move, age, since_due) = (pond.moves[at], pond.ages[at], beat + 1 - frog.joins_on)
    (if move.choice is :away(delay) { delay == -since_due } else { since_due >= 0 })
      and if move.is_in_pond() {
        age <= since_due and (frog.joins_on > 1 or age == beat)
      } else {
        move.to == frog.home and frog.joins_on > 1
      }
  }
}

// What each single beat does to a pad.
spec fn sinks_by_rule(tune: [Pond], pad: Pad, sink_beats: Int) -> Bool {
  every beat in 0..tune.size {
    before = if beat == 0 { 0 } else { tune[beat - 1].depths[pad] }
    if tune[beat].has_landing(pad) {
      before <= 1 and tune[beat].depths[pad] == sink_beats
    } else {
      tune[beat].depths[pad] == max(before - 1, 0)
    }
  }
}

// What that adds up to over a whole tune.
pub proof fn pads_keep_time(tune: [Pond], pad: Pad, beat: Size, sink_beats: Int) {
  require beat < tune.size and sinks_by_rule(tune, pad, sink_beats)

  // A pad is under water for exactly its set beats, counting from a landing.
  claim (tune[beat].depths[pad] > 0) == was_visited(tune, pad, beat, sink_beats)

  // No frog ever lands on a pad that's still under water from an earlier landing.
  claim every earlier in 0..beat {
    if tune[earlier].has_landing(pad) and tune[beat].has_landing(pad) {
      beat - earlier >= sink_beats
    }
  }

  // The first claim is about this beat, and the second looks one beat ahead from the one before.
  depth_counts_down(tune, pad, beat, sink_beats, 0)
  if beat > 0 { depth_counts_down(tune, pad, beat - 1, sink_beats, 1) }
}

// A frog landed on the pad during the `span` beats that end with this one.
spec fn was_visited(tune: [Pond], pad: Pad, beat: Int, span: Int) -> Bool {
  any earlier in 0..=beat { tune[earlier].has_landing(pad) and beat - earlier < span }
}

// A pad will still be under water some beats ahead only if its latest landing was recent enough.
proof fn depth_counts_down(tune: [Pond], pad: Pad, beat: Int, sink_beats: Int, ahead: Int) {
  require 0 <= beat < tune.size and ahead >= 0 and sinks_by_rule(tune, pad, sink_beats)
  claim (tune[beat].depths[pad] > ahead) == was_visited(tune, pad, beat, sink_beats - ahead)

  if beat > 0 {
    depth_counts_down(tune, pad, beat - 1, sink_beats, ahead + 1)
  }
}

// What each single beat does when frogs compete. On the first, none has competed yet.
spec fn competes_by_rule(tune: [Pond], frog_count: Int) -> Bool {
  every beat, pond in tune {
    pond.moves.size == frog_count
      and if beat == 0 {
        every row in pond.runs { row.all(run => run == 0) }
      } else {
        follows_turns(tune[beat - 1], pond)
      }
  }
}

spec fn follows_turns(before: Pond, pond: Pond) -> Bool {
  opaque
  found = before.with_stones(pond.stones)
  found.honors_priority(pond.lengths(), pond.seats())
    and found.records_wins(pond.lengths(), pond.seats(), pond.runs)
}

// What that adds up to over a whole tune. A frog who lost when two last competed doesn't lose to
// the same frog again, unless each of those who want the pad would have to stand aside for another.
pub proof fn frogs_take_turns(
  tune: [Pond],
  frog_count: Int,
  beat: Size,
  winner: Size,
  loser: Size,
) {
  require 0 < beat < tune.size and winner < frog_count and loser < frog_count
  require competes_by_rule(tune, frog_count)

  spec prize = tune[beat].moves[winner].to

  claim if wins(tune, beat, winner, loser) and run_over(tune, beat - 1, winner, loser) > 0 {
    every frog in 0..frog_count {
      if wants(tune, beat, frog, prize) {
        any other in 0..frog_count {
          wants(tune, beat, other, prize) and run_over(tune, beat - 1, frog, other) > 0
        }
      }
    }
  }

  pond_remembers(tune, frog_count, beat - 1)
  prove follows_turns(tune[beat - 1], tune[beat])
  prove takeoff(tune, beat).honors_priority(tune[beat].lengths(), tune[beat].seats())
  if not wins(tune, beat, winner, loser) or run_over(tune, beat - 1, winner, loser) == 0 { return }
  prove tune[beat].seats()[winner] == prize and wants(tune, beat, loser, prize)

  // The winner had a run, and no frog who wanted the pad had a shorter one.
  prove every frog in 0..frog_count {
    if wants(tune, beat, frog, prize) {
      takeoff(tune, beat).run_at(frog, prize, tune[beat].lengths(), tune[beat].seats()) > 0
    }
  }
}

// Nobody is shut out. No frog loses to the same frog more than three times running, or more than
// twice in a pond of three.
pub proof fn no_frog_is_shut_out(score: Score, beat: Size, winner: Size, loser: Size) {
  require beat < score.beats and winner < score.frogs.size and loser < score.frogs.size
  claim run_over(compose(score), beat, winner, loser) < score.frogs.size <= 4

  pond_remembers(compose(score), score.frogs.size, beat)
}

// A pond's record of runs is what really happened.
proof fn pond_remembers(tune: [Pond], frog_count: Int, beat: Int) {
  require 0 <= beat < tune.size and competes_by_rule(tune, frog_count)
  claim every frog in 0..frog_count {
    every other in 0..frog_count {
      tune[beat].runs[frog][other] == run_over(tune, beat, frog, other)
    }
  }

  if beat > 0 { pond_remembers(tune, frog_count, beat - 1) }
}

// The pond that the frogs jump from: as the last beat left it, but with this beat's stones.
spec fn takeoff(tune: [Pond], beat: Int) -> Pond { tune[beat - 1].with_stones(tune[beat].stones) }

spec fn wants(tune: [Pond], beat: Int, frog: Int, pad: Int) -> Bool {
  takeoff(tune, beat).wants(frog, pad, tune[beat].lengths(), tune[beat].seats())
}

spec fn wins(tune: [Pond], beat: Int, winner: Int, loser: Int) -> Bool {
  takeoff(tune, beat).loses_pad(loser, winner, tune[beat].lengths(), tune[beat].seats())
}

// How many times running the frog has beaten the other, up to and including this beat.
spec fn run_over(tune: [Pond], beat: Int, frog: Int, other: Int) -> Int {
  require 0 <= beat < tune.size and 0 <= frog and 0 <= other
  require every pond in tune { frog < pond.moves.size and other < pond.moves.size }

  if beat == 0 or wins(tune, beat, other, frog) { return 0 }
  run_over(tune, beat - 1, frog, other) + if wins(tune, beat, frog, other) { 1 } else { 0 }
}
