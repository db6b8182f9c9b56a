// The pond on one beat, and the rules that lead to the next.
import ./pad { Pad, pad_count }
import ./runs { Step, are_fair }

part pond_spec, pond_proofs

pub const max_sink_beats = 32

pub type SinkBeats = Int where 1 <= it <= max_sink_beats

// Why a frog can't land on a pad. A frog is known by its position in the pond's list of moves.
pub type Obstacle =
  | bank  // There's no such pad.
  | stone
  | sitter(frog: Size)  // A frog was on it when the beat began.
  | sunk
  | rival(frog: Size)  // A frog with priority took it on this same beat.

pub type Delay = Size where it >= 1

pub type Choice =
  | away(delay: Delay)  // Its beat to join comes this many beats later.
  | kept_out(Obstacle)  // Its beat has come, but its home isn't free.
  | start
  | wait  // It had no jump to make.
  | backward
  | forward(behind: Obstacle)
  | rest(behind: Obstacle, ahead: Obstacle)

// What one frog did on one beat. Until it has joined, both pads are its home.
pub data Move { from: Pad, to: Pad, length: Size, choice: Choice }

fn Move.staying(pad: Pad, choice: Choice) -> Move { Move { from: pad, to: pad, length: 0, choice } }

pub fn Move.is_in_pond(self) -> Bool { @choice is not :away(_) | :kept_out(_) }

// Whether the frog will try to join on the coming beat.
fn Move.is_due(self) -> Bool { @choice is :away(1) | :kept_out(_) }

// The pad that the frog is sitting on, once it has joined.
pub fn Move.seat(self) -> Pad? {
  if @is_in_pond() { @to } else { none }
}

// Whether the frog came down on a pad, which sounds its note and sinks it.
pub fn Move.lands(self) -> Bool {
  claim if @matches_choice() { result == (@choice is :start | :backward | :forward(_)) }

  @from != @to or @choice is :start
}

pub fn Move.note(self) -> Pad? {
  if @lands() { @to } else { none }
}

pub fn Move.lost_to(self, frog: Size) -> Bool {
  match @choice {
    :forward(behind) => behind == :rival(frog)
    :rest(behind, ahead) => behind == :rival(frog) or ahead == :rival(frog)
    else => false
  }
}

pub type Pond {
  // The stones that lie there now, and not any that are waiting for a frog to leave.
  pub readonly stones: List<Pad>,
  pub readonly sink_beats: SinkBeats,
  // Each frog's latest move, which ended where it's sitting now.
  pub readonly moves: List<Move>,
  // For each frog, the beats since it joined, or 0 until it has.
  pub readonly ages: List<Size>,
  // For each pad, how many more beats it stays under water.
  pub readonly depths: List<Size>,
  // `runs[a][b]` is how many times running frog a has beaten frog b.
  pub readonly runs: List<List<Size>>,
  // The frogs in order of priority, for when their runs don't decide who gets a pad.
  pub readonly queue: List<Size>,
}
  claim @depths.size == pad_count
  claim @runs.size == @moves.size and every row in @runs { row.size == @moves.size }
  // No run is as long as the number of frogs, and no meetings to come could make one so.
  claim every row in @runs {
    every run in row { run < @moves.size }
  }
  claim are_fair(@runs)
  // Every frog has exactly one place in the queue.
  claim @queue.size == @moves.size and every frog in @queue { frog < @moves.size }
  claim every frog in 0..@moves.size { @queue.has(frog) }
  claim are_distinct(@queue)
  // No two frogs share a pad, or are waiting for the same home, and none sits on a stone.
  claim every a in 0..@moves.size {
    every b in 0..a {
      @moves[a].to != @moves[b].to or @moves[a].is_in_pond() != @moves[b].is_in_pond()
    }
  }
  claim every move in @moves { not (move.is_in_pond() and @stones.has(move.to)) }
  claim @ages.size == @moves.size
  claim every frog, move in @moves { move.is_in_pond() or @ages[frog] == 0 }
  // A frog who hasn't joined has never competed.
  claim every frog, move in @moves {
    every other in 0..@moves.size {
      move.is_in_pond() or (@runs[frog][other] == 0 and @runs[other][frog] == 0)
    }
  }
  // Each frog went the way that its choice says.
  claim every move in @moves { move.matches_choice() }

// The first beat. Each frog is to join after its delay, so those with none land on their home pads.
pub fn Pond.new(homes: [Pad], delays: [Size], stones: [Pad], sink_beats: SinkBeats) -> Pond {
  proved require delays.size == homes.size <= 4
  proved require are_distinct(homes) and every home in homes { not stones.has(home) }

  moves = List.filled_by(homes.size, frog => {
    Move.staying(homes[frog], if delays[frog] == 0 { :start } else { :away(delays[frog]) })
  })

  Pond {
    stones,
    sink_beats,
    moves,
    ages: homes.map(_ => 0),
    depths: List.filled_by(pad_count, pad => {
      if moves.any(move => move.lands() and move.to == pad) { sink_beats } else { 0 }
    }),
    runs: homes.map(_ => homes.map(_ => 0)),
    queue: List.filled_by(homes.size, frog => frog),
  }
}

pub fn Pond.seats(self) -> List<Pad?> {
  claim result.size == @moves.size and every frog, move in @moves { result[frog] == move.seat() }

  @moves.map(move => move.seat())
}

pub fn Pond.has_frog(self, pad: Pad) -> Bool { @moves.any(move => move.seat() == pad) }

pub fn Pond.has_landing(self, pad: Pad) -> Bool {
  @moves.any(move => move.lands() and move.to == pad)
}

// The pond with just these stones, less any that have to wait because a frog is on the pad.
pub fn Pond.with_stones(self, due: [Pad]) -> Pond {
  claim identical(result, Pond { ..self, stones: result.stones })
  claim every pad: Pad {
    result.stones.has(pad) == (due.has(pad) and not @has_frog(pad))
  }

  Pond { ..self, stones: due.filter(pad => not @has_frog(pad)) }
}

// The pond a beat later, after each frog has tried a jump of its length. A length of 0 is no jump.
// A frog whose beat has come tries to land at home instead.
pub fn Pond.next(self, lengths: [Size]) -> Pond {
  proved require @suits(lengths)
  claim result.stones == @stones
  claim result.moves.size == @moves.size and result.lengths() == lengths
  claim @leads_to(result)

  spec outcome = result.seats()

  // Each frog goes backward if that pad is free, or else forward if that one is, or else stays.
  claim every frog, move in result.moves { move.to == @landing(frog, lengths[frog], outcome) }

  // Whatever a frog blames for not going backward, or for resting, really was in its way.
  claim every frog, move in result.moves { @bears_out(frog, move, lengths, outcome) }

  // Nobody lands on a pad that's still under water.
  claim every pad: Pad {
    if result.has_landing(pad) { @depths[pad] <= 1 }
  }

  seats = @seats_after(lengths)
  moves = List.filled_by(seats.size, frog => @move_of(frog, lengths, seats))
  proof @moves_show_contests(lengths, seats, moves)
  prove are_fair(@runs_after(moves)) by { @turns_stay_fair(lengths, seats, @runs_after(moves)) }
  Pond {
    ..self,
    moves,
    ages: @ages_after(),
    depths: @depths_after(moves),
    runs: @runs_after(moves),
    queue: @queue_after(moves),
  }
}

// Where each frog ends up. The pads are given out from the lowest up, so that a frog knows whether
// it has its backward pad by the time that its forward one comes up.
fn Pond.seats_after(self, lengths: [Size]) -> List<Pad?> {
  proved require @suits(lengths)
  claim @is_settled(pad_count, lengths, result)

  var seats = @seats()
  for pad in 0..pad_count {
    invariant @is_settled(pad, lengths, seats)

    // Most pads are nobody's jump away, and that's quicker to tell than what's on them.
    is_in_reach = any frog, last in @moves { (pad - last.to).abs() == lengths[frog] }
    if not is_in_reach or @obstacle_at(pad) is not none { continue }

    // A frog who's joining has a length of 0, which takes it to its home.
    rivals = @queue.filter(frog => {
      last = @moves[frog]
      (pad - last.to).abs() == lengths[frog]
        and seats[frog] == last.seat()
        and (last.is_in_pond() or last.is_due())
    })

    // These are just the frogs who want the pad, as the spec has it.
    prove every frog in 0..seats.size { rivals.has(frog) == @wants(frog, pad, lengths, seats) }
    winner = @winner_among(rivals) else continue
    spec before = seats
    seats[winner] = pad
    proof @winner_settles_pad(pad, lengths, rivals, winner, before, seats)
  }

  seats
}

// The rivals are in the queue's order, which breaks a tie. One who needn't stand aside has no run
// over any of the others, and so comes before all who must. A frog who's joining has no run either,
// and goes ahead of the queue.
fn Pond.winner_among(self, rivals: [Size]) -> Size? {
  proved require every frog in rivals { frog < @moves.size }
  proved require every a in 0..rivals.size {
    every b in 0..a {
      @is_ahead(rivals[b], rivals[a])
        and (@moves[rivals[a]].is_in_pond() or @moves[rivals[b]].is_in_pond())
    }
  }

  claim (result is none) == rivals.is_empty()
  claim if result is some(winner) { @is_winner_among(winner, rivals) }

  if rivals.first_where(frog => not @moves[frog].is_in_pond()) is some(frog) { return frog }
  rivals.min_by(frog => @longest_run(frog, rivals))
}

fn Pond.longest_run(self, frog: Size, rivals: [Size]) -> Size {
  proved require frog < @moves.size and every other in rivals { other < @moves.size }
  claim every other in rivals { @runs[frog][other] <= result }
  claim result == 0 or any other in rivals { @runs[frog][other] == result }

  rivals.map(other => @runs[frog][other]).max() else 0
}

fn Pond.move_of(self, frog: Size, lengths: [Size], seats: [Pad?]) -> Move {
  proved require frog < @moves.size and @suits(lengths) and @is_settled(pad_count, lengths, seats)

  last = @moves[frog]
  (from, length) = (last.to, lengths[frog])
  if last.choice is :away(delay) and delay > 1 { return Move.staying(from, :away(delay - 1)) }
  to = seats[frog] else return Move.staying(from, :kept_out(@why_not(from, seats)))
  if last.is_due() { return Move.staying(from, :start) }
  if length == 0 { return Move.staying(from, :wait) }
  if to < from { return Move { from, to, length, choice: :backward } }
  behind = @why_not(from - length, seats)
  if to > from { return Move { from, to, length, choice: :forward(behind) } }
  Move { from, to, length, choice: :rest(behind, @why_not(from + length, seats)) }
}

// Why a frog who tried for this place didn't get it.
fn Pond.why_not(self, place: Int, seats: [Pad?]) -> Obstacle {
  proved require not @is_open(place) or any seat in seats { seat == place }

  @obstacle_at(place)
    else :rival(seats.find_where(seat => seat == place) else panic("a free pad went to nobody"))
}

// What would stop any frog from landing there on the coming beat.
fn Pond.obstacle_at(self, place: Int) -> Obstacle? {
  pad = Pad.of(place) else return :bank
  if @stones.has(pad) { return :stone }
  if @moves.find_where(move => move.seat() == pad) is some(frog) { return :sitter(frog) }

  // A pad with one beat left surfaces just as the frog comes down.
  if @depths[pad] > 1 { :sunk } else { none }
}

fn Pond.ages_after(self) -> List<Size> {
  List.filled_by(@moves.size, frog => if @moves[frog].is_in_pond() { @ages[frog] + 1 } else { 0 })
}

fn Pond.runs_after(self, moves: [Move]) -> List<List<Size>> {
  proved require moves.size == @moves.size

  List.filled_by(moves.size, frog => {
    List.filled_by(moves.size, other => {
      if moves[frog].lost_to(other) { return 0 }
      @runs[frog][other] + if moves[other].lost_to(frog) { 1 } else { 0 }
    })
  })
}

fn Pond.depths_after(self, moves: [Move]) -> List<Size> {
  List.filled_by(pad_count, pad => {
    is_landed_on = moves.any(move => move.lands() and move.to == pad)
    if is_landed_on { @sink_beats } else { max(@depths[pad] - 1, 0) }
  })
}

// A frog who wins a pad from another goes to the back. The queue doesn't simply turn with the beat,
// since two frogs who met on every second beat would then always have the same winner.
fn Pond.queue_after(self, moves: [Move]) -> List<Size> {
  claim is_permutation(result, @queue) and are_distinct(result)
  claim every a in @queue {
    every b in @queue {
      if @rank_after(a, moves) < @rank_after(b, moves) { turn_in(result, a) < turn_in(result, b) }
    }
  }

  claim every a in 0..@moves.size {
    every b in 0..@moves.size {
      if @is_ahead(a, b) {
        (turn_in(result, b) < turn_in(result, a)) == moves.any(move => move.lost_to(a))
      }
    }
  }

  @queue.sorted_by(frog => @rank_after(frog, moves))
}

// The winners go to the back in reverse, because one of them may have beaten another.
fn Pond.rank_after(self, frog: Size, moves: [Move]) -> Int {
  turn = turn_in(@queue, frog)
  if moves.any(move => move.lost_to(frog)) { 2 * @queue.size - turn } else { turn }
}

fn turn_in(queue: [Size], frog: Int) -> Size {
  claim every turn, waiting in queue {
    if waiting == frog { result <= turn and queue[result] == frog }
  }

  queue.find_where(it => it == frog) else queue.size
}
