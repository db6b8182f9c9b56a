// The pond on one beat, and the rules that lead to the next.

pub const pad_count = 29
pub const max_sink_beats = 32

pub type Pad = Int where 0 <= it < pad_count
pub type SinkBeats = Int where 1 <= it <= max_sink_beats

// Why a frog can't land on a pad. A frog is known by its position in the pond's list of moves.
pub type Obstacle =
  | bank  // There's no such pad.
  | stone
  | sitter(frog: Size)  // A frog was on it when the beat began.
  | sunk
  | rival(frog: Size)  // A frog with priority took it on this same beat.

pub type Choice =
  | start
  | wait  // It had no jump to make.
  | backward
  | forward(behind: Obstacle)
  | rest(behind: Obstacle, ahead: Obstacle)

// What one frog did on one beat.
pub data Move { from: Pad, to: Pad, length: Size, choice: Choice }

fn Move.staying(pad: Pad, choice: Choice) -> Move { Move { from: pad, to: pad, length: 0, choice } }

// Whether the frog came down on a pad, which sounds its note and sinks it.
pub fn Move.lands(self) -> Bool { @from != @to or @choice is :start }

pub fn Move.lost_to(self, frog: Size) -> Bool {
  match @choice {
    :forward(behind) => behind == :rival(frog)
    :rest(behind, ahead) => behind == :rival(frog) or ahead == :rival(frog)
    else => false
  }
}

pub type Pond {
  pub readonly stones: List<Pad>,
  pub readonly sink_beats: SinkBeats,
  // Each frog's latest move, which ended where it's sitting now.
  pub readonly moves: List<Move>,
  // For each pad, how many more beats it stays under water.
  pub readonly depths: List<Size>,
  // The frogs in order of priority.
  pub readonly queue: List<Size>,
}
  claim @depths.size == pad_count
  // Every frog has exactly one place in the queue.
  claim @queue.size == @moves.size and every frog in @queue { frog < @moves.size }
  claim every frog in 0..@moves.size { @queue.has(frog) }
  claim are_distinct(@queue)
  // No two frogs share a pad, and none sits on a stone.
  claim every a in 0..@moves.size {
    every b in 0..a { @moves[a].to != @moves[b].to }
  }
  claim every move in @moves { not @stones.has(move.to) }

pub spec fn are_distinct(numbers: [Int]) -> Bool {
  every a in 0..numbers.size {
    every b in 0..a { numbers[a] != numbers[b] }
  }
}

// The first beat, on which each frog lands on its home pad.
pub fn Pond.new(homes: [Pad], stones: [Pad], sink_beats: SinkBeats) -> Pond {
  proved require are_distinct(homes) and every home in homes { not stones.has(home) }

  Pond {
    stones,
    sink_beats,
    moves: homes.map(home => Move.staying(home, :start)),
    depths: List.filled_by(pad_count, pad => if homes.has(pad) { sink_beats } else { 0 }),
    queue: List.filled_by(homes.size, frog => frog),
  }
}

// The pond a beat later, after each frog has tried a jump of its length. A length of 0 is no jump.
pub fn Pond.next(self, lengths: [Size]) -> Pond {
  proved require lengths.size == @moves.size

  moves = @leap(lengths)
  Pond { ..self, moves, depths: @depths_after(moves), queue: @queue_after(moves) }
}

// The frogs choose in order of priority, so each sees the pads that those before it have taken.
fn Pond.leap(self, lengths: [Size]) -> List<Move> {
  var moves = @moves.map(move => Move.staying(move.to, :wait))
  for frog in @queue { moves[frog] = @choose(@moves[frog].to, lengths[frog], moves) }

  moves
}

fn Pond.choose(self, from: Pad, length: Size, moves: [Move]) -> Move {
  if length == 0 { return Move.staying(from, :wait) }
  behind = @obstacle_at(from - length, moves)
    else return Move { from, to: from - length, length, choice: :backward }
  ahead = @obstacle_at(from + length, moves)
    else return Move { from, to: from + length, length, choice: :forward(behind) }
  Move { from, to: from, length, choice: :rest(behind, ahead) }
}

// What would stop a landing on the coming beat, given the moves that have been made on it so far.
fn Pond.obstacle_at(self, place: Int, moves: [Move]) -> Obstacle? {
  pad = Pad.of(place) else return :bank
  if @stones.has(pad) { return :stone }
  if @moves.find_where(move => move.to == pad) is some(frog) { return :sitter(frog) }

  // A pad with one beat left surfaces just as the frog comes down.
  if @depths[pad] > 1 { return :sunk }
  :rival(try moves.find_where(move => move.to == pad))
}

fn Pond.depths_after(self, moves: [Move]) -> List<Size> {
  List.filled_by(pad_count, pad => {
    is_landed_on = moves.any(move => move.lands() and move.to == pad)
    if is_landed_on { @sink_beats } else { max(@depths[pad] - 1, 0) }
  })
}

// A frog who wins a pad from another goes to the back. The queue doesn't simply turn with the beat,
// since two frogs who met on every second beat would then always have the same winner. The winners
// go in reverse, because one of them may have beaten another.
fn Pond.queue_after(self, moves: [Move]) -> List<Size> {
  var others = List<Size>(), winners = List<Size>()
  for frog in @queue {
    if moves.any(move => move.lost_to(frog)) { winners.insert(0, frog) } else { others.push(frog) }
  }

  others + winners
}
