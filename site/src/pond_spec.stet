// The rules in the brief's own terms, for the claims in pond.stet. None of this runs, and it's kept
// apart from the code that it checks, so that one slip can't change both.
part of pond

// The rules together, which leave only one way for a beat to go. absence.stet reasons from these.
pub spec fn Pond.leads_to(self, after: Pond) -> Bool {
  (lengths, seats) = (after.lengths(), after.seats())
  @suits(lengths)
    and @is_settled(pad_count, lengths, seats)
    and @records_wins(lengths, seats, after.runs)
    and @frogs_carry_on(after)
    and @frogs_join_on_time(after)
    and @pads_count_down(after)
    and @winners_fall_behind(after)
}

// Each frog sets out from where it was, and lands exactly when it ends up on another seat.
spec fn Pond.frogs_carry_on(self, after: Pond) -> Bool {
  every frog, move in after.moves {
    move.from == @moves[frog].to and move.lands() == (move.seat() != @moves[frog].seat())
  }
}

// A frog joins exactly when its beat has come and its home is open. Then it never leaves, and it
// counts the beats.
spec fn Pond.frogs_join_on_time(self, after: Pond) -> Bool {
  every frog, move in after.moves {
    match @moves[frog].choice {
      :away(delay) if delay > 1 => move.choice is :away(left) and left == delay - 1
      :away(_) | :kept_out(_) => if @is_open(move.from) {
        move.choice is :start and after.ages[frog] == 0
      } else {
        move.choice is :kept_out(_)
      }
      else =>
        move.is_in_pond() and move.choice is not :start and after.ages[frog] == @ages[frog] + 1
    }
  }
}

// The frog's beat to join is later than the coming one.
spec fn Pond.is_early(self, frog: Int) -> Bool { @moves[frog].choice is :away(delay) and delay > 1 }

// The frog hasn't joined, and its beat is the coming one or has passed.
spec fn Pond.is_joining(self, frog: Int) -> Bool {
  not @moves[frog].is_in_pond() and not @is_early(frog)
}

// A landing sinks its pad for the set beats, and every other pad comes one beat nearer the air.
spec fn Pond.pads_count_down(self, after: Pond) -> Bool {
  after.sink_beats == @sink_beats and every pad: Pad {
    after.depths[pad] == if after.has_landing(pad) { @sink_beats } else { max(@depths[pad] - 1, 0) }
  }
}

// In the queue, a frog who wins a pad falls behind all who were behind it, and no other frog does.
spec fn Pond.winners_fall_behind(self, after: Pond) -> Bool {
  every frog in 0..@moves.size {
    every other in 0..@moves.size {
      if @is_ahead(frog, other) {
        after.is_ahead(other, frog) == @wins_pad(frog, after.lengths(), after.seats())
      }
    }
  }
}

// The pads below `end` have been given out to frogs who wanted them, by priority, and no others
// have.
spec fn Pond.is_settled(self, end: Int, lengths: [Size], seats: [Pad?]) -> Bool {
  seats.size == @moves.size
    and (every a in 0..seats.size {
      every b in 0..a { seats[a] is none or seats[a] != seats[b] }
    })
    and @honors_priority(lengths, seats)
    and every frog, seat in seats {
      (seat == @moves[frog].seat()
          or (seat is some(taken) and taken < end and @wants(frog, taken, lengths, seats)))
        and every pad in 0..end {
          if @wants(frog, pad, lengths, seats) { seats.has(pad) }
        }
    }
}

// There's a length for each frog, and a frog makes no jump before it has joined.
spec fn Pond.suits(self, lengths: [Size]) -> Bool {
  lengths.size == @moves.size
    and every frog, move in @moves { move.is_in_pond() or lengths[frog] == 0 }
}

// The pad exists, has no stone or frog on it, and will be afloat on the coming beat.
pub spec fn Pond.is_open(self, pad: Int) -> Bool {
  0 <= pad < pad_count
    and not @stones.has(pad)
    and @depths[pad] <= 1
    and every move in @moves { move.seat() != pad }
}

// The pad is open, and no other frog ends the beat on it.
spec fn Pond.is_free(self, pad: Int, frog: Int, seats: [Pad?]) -> Bool {
  @is_open(pad) and every other in 0..seats.size { other == frog or seats[other] != pad }
}

spec fn Pond.landing(self, frog: Int, length: Int, seats: [Pad?]) -> Int {
  from = @moves[frog].to
  if @is_free(from - length, frog, seats) { return from - length }
  if @is_free(from + length, frog, seats) { return from + length }
  from
}

spec fn Move.matches_choice(self) -> Bool {
  match @choice {
    :away(_) | :kept_out(_) | :start | :wait => @length == 0 and @to == @from
    :backward => @length > 0 and @to == @from - @length
    :forward(_) => @length > 0 and @to == @from + @length
    :rest(_, _) => @length > 0 and @to == @from
  }
}

spec fn Pond.bears_out(self, frog: Int, move: Move, lengths: [Size], seats: [Pad?]) -> Bool {
  (back, front) = (move.from - move.length, move.from + move.length)
  match move.choice {
    :away(_) => @is_early(frog)
    :kept_out(obstacle) =>
      @is_joining(frog) and @is_blocked_by(obstacle, frog, move.from, lengths, seats)
    :start => @is_joining(frog)
    :wait | :backward => true
    :forward(behind) => @is_blocked_by(behind, frog, back, lengths, seats)
    :rest(behind, ahead) => @is_blocked_by(behind, frog, back, lengths, seats)
      and @is_blocked_by(ahead, frog, front, lengths, seats)
  }
}

spec fn Pond.is_blocked_by(
  self,
  obstacle: Obstacle,
  frog: Int,
  place: Int,
  lengths: [Size],
  seats: [Pad?],
) -> Bool {
  exists = 0 <= place < pad_count
  match obstacle {
    :bank => not exists
    :stone => exists and @stones.has(place)
    :sunk => exists and @depths[place] > 1
    :sitter(other) => other < @moves.size and other != frog and @moves[other].seat() == place
    :rival(other) => other < @moves.size
      and seats[other] == place
      and @loses_pad(frog, other, lengths, seats)
      and @has_priority(other, frog, lengths, seats)
  }
}

// A frog wants an open pad that's behind it, and one that's ahead only if it can't go backward.
// One who hasn't joined wants nothing until its beat comes, and then only its home.
pub spec fn Pond.wants(self, frog: Int, pad: Int, lengths: [Size], seats: [Pad?]) -> Bool {
  (from, length) = (@moves[frog].to, lengths[frog])
  @is_open(pad)
    and not @is_early(frog)
    and (pad == from - length or (pad == from + length and seats[frog] != from - length))
}

// Two frogs compete when one takes a pad that the other wanted.
pub spec fn Pond.loses_pad(self, loser: Int, winner: Int, lengths: [Size], seats: [Pad?]) -> Bool {
  loser != winner and seats[winner] is some(pad) and @wants(loser, pad, lengths, seats)
}

pub spec fn Pond.wins_pad(self, frog: Int, lengths: [Size], seats: [Pad?]) -> Bool {
  any loser in 0..@moves.size { @loses_pad(loser, frog, lengths, seats) }
}

pub spec fn Pond.is_ahead(self, frog: Int, other: Int) -> Bool {
  turn_in(@queue, frog) < turn_in(@queue, other)
}

// A frog who's joining wins a tie, and otherwise the queue decides.
spec fn Pond.wins_tie(self, frog: Int, other: Int) -> Bool {
  @moves[other].is_in_pond() and (not @moves[frog].is_in_pond() or @is_ahead(frog, other))
}

// No other rival's longest run is shorter, and the winner wins any tie.
spec fn Pond.is_winner_among(self, winner: Size, rivals: [Size]) -> Bool {
  rivals.has(winner) and every frog in rivals {
    (run, other_run) = (@longest_run(winner, rivals), @longest_run(frog, rivals))
    frog == winner or run < other_run or (run == other_run and @wins_tie(winner, frog))
  }
}

// The frog's longest run over any who want this pad. It stands aside unless that's 0.
pub spec fn Pond.run_at(self, frog: Int, pad: Int, lengths: [Size], seats: [Pad?]) -> Int {
  opaque

  require 0 <= frog < @moves.size and @moves.size == lengths.size == seats.size
  claim result >= 0
  claim every other in 0..@moves.size {
    if @wants(other, pad, lengths, seats) { @runs[frog][other] <= result }
  }

  claim result == 0 or any other in 0..@moves.size {
    @wants(other, pad, lengths, seats) and @runs[frog][other] == result
  }

  range_list(0, @moves.size)
      .map(other => if @wants(other, pad, lengths, seats) { @runs[frog][other] } else { 0 })
      .max()
    else 0
}

// The frog has a better right than the other to the pad that it took.
spec fn Pond.has_priority(self, frog: Int, other: Int, lengths: [Size], seats: [Pad?]) -> Bool {
  pad = seats[frog] else return false
  (run, other_run) = (@run_at(frog, pad, lengths, seats), @run_at(other, pad, lengths, seats))
  if run == other_run { @wins_tie(frog, other) } else { run < other_run }
}

// A pad goes to the frog whose longest run is shortest, or who wins the tie.
pub spec fn Pond.honors_priority(self, lengths: [Size], seats: [Pad?]) -> Bool {
  every loser in 0..@moves.size {
    every winner in 0..@moves.size {
      if @loses_pad(loser, winner, lengths, seats) { @has_priority(winner, loser, lengths, seats) }
    }
  }
}

// A run grows when the frog beats the other, and ends only when the other beats it.
pub spec fn Pond.records_wins(self, lengths: [Size], seats: [Pad?], runs: [List<Size>]) -> Bool {
  every frog in 0..@moves.size {
    every other in 0..@moves.size {
      if @loses_pad(other, frog, lengths, seats) {
        runs[frog][other] == @runs[frog][other] + 1
      } else if @loses_pad(frog, other, lengths, seats) {
        runs[frog][other] == 0
      } else {
        runs[frog][other] == @runs[frog][other]
      }
    }
  }
}

pub spec fn are_distinct(numbers: [Int]) -> Bool {
  every a in 0..numbers.size {
    every b in 0..a { numbers[a] != numbers[b] }
  }
}

pub spec fn Pond.lengths(self) -> List<Size> { @moves.map(move => move.length) }
