// The pond on one beat, and the rules that lead to the next.

pub const pad_count = 29
pub const max_sink_beats = 32

pub type Pad = Int where 0 <= it < pad_count
pub type SinkBeats = Int where 1 <= it <= max_sink_beats

// Why a frog can't land on a pad. A frog is known by its position in the pond's list of moves.
pub type Obstacle =
  | bank  // There's no such pad.
  | stone
  | sitter(frog: Size)  // A frog was on it when the beat began.
  | sunk
  | rival(frog: Size)  // A frog with priority took it on this same beat.

pub type Choice =
  | start
  | wait  // It had no jump to make.
  | backward
  | forward(behind: Obstacle)
  | rest(behind: Obstacle, ahead: Obstacle)

// What one frog did on one beat.
pub data Move { from: Pad, to: Pad, length: Size, choice: Choice }

fn Move.staying(pad: Pad, choice: Choice) -> Move { Move { from: pad, to: pad, length: 0, choice } }

// Whether the frog came down on a pad, which sounds its note and sinks it.
pub fn Move.lands(self) -> Bool { @from != @to or @choice is :start }

pub fn Move.note(self) -> Pad? {
  if @lands() { @to } else { none }
}

pub fn Move.lost_to(self, frog: Size) -> Bool {
  match @choice {
    :forward(behind) => behind == :rival(frog)
    :rest(behind, ahead) => behind == :rival(frog) or ahead == :rival(frog)
    else => false
  }
}

pub type Pond {
  pub readonly stones: List<Pad>,
  pub readonly sink_beats: SinkBeats,
  // Each frog's latest move, which ended where it's sitting now.
  pub readonly moves: List<Move>,
  // For each pad, how many more beats it stays under water.
  pub readonly depths: List<Size>,
  // The frogs in order of priority.
  pub readonly queue: List<Size>,
}
  claim @depths.size == pad_count
  // Every frog has exactly one place in the queue.
  claim @queue.size == @moves.size and every frog in @queue { frog < @moves.size }
  claim every frog in 0..@moves.size { @queue.has(frog) }
  claim are_distinct(@queue)
  // No two frogs share a pad, and none sits on a stone.
  claim every a in 0..@moves.size {
    every b in 0..a { @moves[a].to != @moves[b].to }
  }
  claim every move in @moves { not @stones.has(move.to) }

pub spec fn are_distinct(numbers: [Int]) -> Bool {
  every a in 0..numbers.size {
    every b in 0..a { numbers[a] != numbers[b] }
  }
}

// The first beat, on which each frog lands on its home pad.
pub fn Pond.new(homes: [Pad], stones: [Pad], sink_beats: SinkBeats) -> Pond {
  proved require are_distinct(homes) and every home in homes { not stones.has(home) }

  Pond {
    stones,
    sink_beats,
    moves: homes.map(home => Move.staying(home, :start)),
    depths: List.filled_by(pad_count, pad => if homes.has(pad) { sink_beats } else { 0 }),
    queue: List.filled_by(homes.size, frog => frog),
  }
}

pub fn Pond.has_landing(self, pad: Pad) -> Bool {
  @moves.any(move => move.lands() and move.to == pad)
}

// The pond a beat later, after each frog has tried a jump of its length. A length of 0 is no jump.
pub fn Pond.next(self, lengths: [Size]) -> Pond {
  proved require lengths.size == @moves.size
  claim result.stones == @stones and result.sink_beats == @sink_beats
  claim result.moves.size == @moves.size

  // Each frog goes backward if that pad is free, or else forward if that one is, or else stays.
  claim every turn, frog in @queue {
    result.moves[frog].from == @moves[frog].to
      and result.moves[frog].to == @landing(turn, lengths[frog], result.moves)
  }

  claim every move in result.moves { move.lands() == (move.to != move.from) }

  // Nobody lands on a pad that's still under water.
  claim every pad: Pad {
    if result.has_landing(pad) { @depths[pad] <= 1 }
  }

  // A landing sinks its pad for the set beats, and every other pad comes one beat nearer the air.
  claim every pad: Pad {
    result.depths[pad]
      == if result.has_landing(pad) { @sink_beats } else { max(@depths[pad] - 1, 0) }
  }

  // A frog who loses a pad to another has priority over that one afterward.
  claim every loser in 0..@moves.size {
    every winner in 0..@moves.size {
      if @loses_pad(loser, winner, lengths, result.moves) { result.is_ahead(loser, winner) }
    }
  }

  // And nobody gets ahead of a frog until it has won a pad.
  claim every frog in 0..@moves.size {
    every other in 0..@moves.size {
      if @is_ahead(frog, other) and not result.is_ahead(frog, other) {
        any loser in 0..@moves.size { @loses_pad(loser, frog, lengths, result.moves) }
      }
    }
  }

  moves = @leap(lengths)
  prove every loser in 0..@moves.size {
    every winner in 0..@moves.size {
      moves[loser].lost_to(winner) == @loses_pad(loser, winner, lengths, moves)
    }
  }

  Pond { ..self, moves, depths: @depths_after(moves), queue: @queue_after(moves) }
}

// The frogs choose in order of priority, so each sees the pads that those before it have taken.
fn Pond.leap(self, lengths: [Size]) -> List<Move> {
  proved require lengths.size == @moves.size
  claim result.size == @moves.size
  claim every turn in 0..@queue.size { @has_moved(turn, lengths, result) }

  var moves = @moves.map(move => Move.staying(move.to, :wait))
  for turn, frog in @queue {
    invariant moves.size == @moves.size
    invariant every a in 0..moves.size {
      every b in 0..a { moves[a].to != moves[b].to }
    }

    invariant every done in 0..turn { @has_moved(done, lengths, moves) }
    invariant every later in turn..@queue.size {
      moves[@queue[later]].to == @moves[@queue[later]].to
    }

    spec before = moves
    moves[frog] = @choose(@moves[frog].to, lengths[frog], moves)

    // A move changes nothing about those that were made before it.
    prove every done in 0..turn { moves[@queue[done]] == before[@queue[done]] }
    prove every done in 0..=turn {
      every pad: Int { @is_free(pad, done, moves) == @is_free(pad, done, before) }
    }

    prove every done in 0..turn { @has_moved(done, lengths, moves) }
    prove every pad: Int {
      @is_free(pad, turn, before) == (@is_open(pad) and every move in before { move.to != pad })
    }

    prove moves[frog].to == @landing(turn, lengths[frog], moves)
    prove @has_moved(turn, lengths, moves)
  }

  moves
}

fn Pond.choose(self, from: Pad, length: Size, moves: [Move]) -> Move {
  if length == 0 { return Move.staying(from, :wait) }
  behind = @obstacle_at(from - length, moves)
    else return Move { from, to: from - length, length, choice: :backward }
  ahead = @obstacle_at(from + length, moves)
    else return Move { from, to: from + length, length, choice: :forward(behind) }
  Move { from, to: from, length, choice: :rest(behind, ahead) }
}

// What would stop a landing on the coming beat, given the moves that have been made on it so far.
fn Pond.obstacle_at(self, place: Int, moves: [Move]) -> Obstacle? {
  pad = Pad.of(place) else return :bank
  if @stones.has(pad) { return :stone }
  if @moves.find_where(move => move.to == pad) is some(frog) { return :sitter(frog) }

  // A pad with one beat left surfaces just as the frog comes down.
  if @depths[pad] > 1 { return :sunk }
  :rival(try moves.find_where(move => move.to == pad))
}

fn Pond.depths_after(self, moves: [Move]) -> List<Size> {
  List.filled_by(pad_count, pad => {
    is_landed_on = moves.any(move => move.lands() and move.to == pad)
    if is_landed_on { @sink_beats } else { max(@depths[pad] - 1, 0) }
  })
}

// A frog who wins a pad from another goes to the back. The queue doesn't simply turn with the beat,
// since two frogs who met on every second beat would then always have the same winner.
fn Pond.queue_after(self, moves: [Move]) -> List<Size> {
  claim is_permutation(result, @queue) and are_distinct(result)
  claim every a in @queue {
    every b in @queue {
      if @rank_after(a, moves) < @rank_after(b, moves) { turn_in(result, a) < turn_in(result, b) }
    }
  }

  @queue.sorted_by(frog => @rank_after(frog, moves))
}

// The winners go to the back in reverse, because one of them may have beaten another.
fn Pond.rank_after(self, frog: Size, moves: [Move]) -> Int {
  turn = turn_in(@queue, frog)
  if moves.any(move => move.lost_to(frog)) { 2 * @queue.size - turn } else { turn }
}

fn turn_in(queue: [Size], frog: Int) -> Size { queue.find_where(it => it == frog) else queue.size }

// The rest of this file states the rules in the brief's own terms, for the claims above.

// The pad exists, has no stone or frog on it, and will be afloat on the coming beat.
spec fn Pond.is_open(self, pad: Int) -> Bool {
  0 <= pad < pad_count
    and not @stones.has(pad)
    and @depths[pad] <= 1
    and every move in @moves { move.to != pad }
}

// The pad is open, and no frog with an earlier turn has taken it.
spec fn Pond.is_free(self, pad: Int, turn: Int, moves: [Move]) -> Bool {
  @is_open(pad) and every earlier in 0..turn { moves[@queue[earlier]].to != pad }
}

spec fn Pond.landing(self, turn: Int, length: Int, moves: [Move]) -> Int {
  from = @moves[@queue[turn]].to
  if @is_free(from - length, turn, moves) { return from - length }
  if @is_free(from + length, turn, moves) { return from + length }
  from
}

// A frog wants an open pad that's behind it, and one that's ahead only if it can't go backward.
pub spec fn Pond.wants(self, frog: Int, pad: Int, lengths: [Size], moves: [Move]) -> Bool {
  (from, length) = (@moves[frog].to, lengths[frog])
  @is_open(pad)
    and (pad == from - length or (pad == from + length and moves[frog].to != from - length))
}

// Two frogs compete when one takes a pad that the other wanted.
pub spec fn Pond.loses_pad(self, loser: Int, winner: Int, lengths: [Size], moves: [Move]) -> Bool {
  loser != winner and @wants(loser, moves[winner].to, lengths, moves)
}

spec fn Pond.is_ahead(self, frog: Int, other: Int) -> Bool {
  turn_in(@queue, frog) < turn_in(@queue, other)
}

// The frog whose turn this is has followed the rule, and knows just which frogs beat it to a pad.
spec fn Pond.has_moved(self, turn: Int, lengths: [Size], moves: [Move]) -> Bool {
  frog = @queue[turn]
  move = moves[frog]
  move.from == @moves[frog].to
    and move.to == @landing(turn, lengths[frog], moves)
    and move.choice is not :start
    and every other in 0..@queue.size {
      move.lost_to(@queue[other])
        == (other < turn and @loses_pad(frog, @queue[other], lengths, moves))
    }
}
