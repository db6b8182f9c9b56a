// Why the code in pond.stet follows the rules in pond_spec.stet. None of this runs.
part of pond

// The runs and the queue are worked out from whom the moves blame, which is who really won.
proof fn Pond.moves_show_contests(self, lengths: [Size], seats: [Pad?], moves: [Move]) {
  require @suits(lengths) and @is_settled(pad_count, lengths, seats)
  require moves == List.filled_by(seats.size, frog => @move_of(frog, lengths, seats))
  claim moves.map(move => move.seat()) == seats
  claim every loser in 0..@moves.size {
    every winner in 0..@moves.size {
      moves[loser].lost_to(winner) == @loses_pad(loser, winner, lengths, seats)
    }
  }

  claim every frog in 0..@moves.size {
    moves.any(move => move.lost_to(frog)) == @wins_pad(frog, lengths, seats)
  }
}

// A beat that's played by these rules is a step of the kind that runs.stet is about.
proof fn Pond.turns_stay_fair(self, lengths: [Size], seats: [Pad?], runs: [List<Size>]) {
  require lengths.size == @moves.size and @is_settled(pad_count, lengths, seats)
  require runs.size == @moves.size and every row in runs { row.size == @moves.size }
  require @records_wins(lengths, seats, runs)
  claim are_fair(runs)

  Step { before: @runs, after: runs }.keeps_runs_fair()
}

// Giving a pad to the winner among those who want it settles that pad, and unsettles none below it.
proof fn Pond.winner_settles_pad(
  self,
  pad: Pad,
  lengths: [Size],
  rivals: [Size],
  winner: Size,
  before: [Pad?],
  seats: [Pad?],
) {
  require @suits(lengths) and @is_settled(pad, lengths, before)
  require every frog in rivals { frog < @moves.size }
  require every frog in 0..before.size { rivals.has(frog) == @wants(frog, pad, lengths, before) }
  require @is_winner_among(winner, rivals)
  require seats.size == before.size and every frog, seat in seats {
    seat == if frog == winner { pad } else { before[frog] }
  }

  claim @is_settled(pad + 1, lengths, seats)

  // Giving out a pad changes nothing about who wanted it, or any pad below it.
  prove every frog in 0..seats.size {
    every lower in 0..=pad {
      @wants(frog, lower, lengths, seats) == @wants(frog, lower, lengths, before)
    }
  }

  // So it changes nobody's longest run at those pads either.
  prove every frog in 0..seats.size {
    every lower in 0..=pad {
      @run_at(frog, lower, lengths, seats) == @run_at(frog, lower, lengths, before)
    }
  }

  prove every frog in rivals {
    @run_at(frog, pad, lengths, seats) == @longest_run(frog, rivals)
  }

  prove every frog in rivals {
    frog == winner or @has_priority(winner, frog, lengths, seats)
  }

  prove every frog in 0..seats.size {
    every other in 0..seats.size {
      if frog != winner and @loses_pad(other, frog, lengths, seats) {
        (seats[frog] else pad) < pad and @loses_pad(other, frog, lengths, before)
      }
    }
  }

  prove every frog in 0..seats.size {
    every other in 0..seats.size {
      if @loses_pad(other, frog, lengths, seats) { @has_priority(frog, other, lengths, seats) }
    }
  }
}

// No two frogs are level in the queue.
pub proof fn Pond.one_is_ahead(self, frog: Int, other: Int) {
  require 0 <= frog < @moves.size and 0 <= other < @moves.size
  claim frog == other or @is_ahead(frog, other) or @is_ahead(other, frog)
}
