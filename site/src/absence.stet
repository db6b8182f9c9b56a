// Why the others play as they would without a frog, until it joins. It's all proof, and none of it
// runs.
//
// A frog who's out of the pond wants no pad. So each pad in turn is wanted by the same frogs with
// or without it, and goes to the same one.
import ./pad { Pad, pad_count }
import ./pond { Pond }
import ./score { Score }
import ./tune { compose }

pub proof fn others_play_as_without_it(score: Score, absent: Size, beat: Size) {
  require absent < score.frogs.size and score.frogs.size > 1 and beat < score.beats
  require every earlier in 0..=beat { not compose(score)[earlier].moves[absent].lands() }

  spec fewer = sent_away(score, absent)
  spec now = Pair { full: compose(score)[beat], less: compose(fewer)[beat], absent }
  claim now.is_alike()

  prove fewer.frogs.size == score.frogs.size - 1
  prove every at, frog in fewer.frogs { score.frogs[now.row(at)] == frog }
  if beat == 0 {
    now.same_pads_are_taken()
    prove every pad: Pad { now.full.depths[pad] == now.less.depths[pad] }
    now.opens_alike()
    return
  }

  others_play_as_without_it(score, absent, beat - 1)
  last = Pair { full: compose(score)[beat - 1], less: compose(fewer)[beat - 1], absent }
  due = score.stones.pads_on(beat)
  last.stones_keep_alike(due)
  before = last.with_stones(due)

  // Both ponds follow the rules, and each frog's jump depends only on how long it has been in.
  prove before.full.leads_to(now.full) and before.less.leads_to(now.less)
  prove every at, frog in fewer.frogs {
    now.less.moves[at].length
      == if last.less.moves[at].is_in_pond() { frog.jump_due(last.less.ages[at] + 1) } else { 0 }
  }

  Leap { before, after: now }.ends_alike()
}

spec fn sent_away(score: Score, absent: Size) -> Score {
  var fewer = copy score
  fewer.remove_frog(score.frogs[absent].character)
  fewer
}

// A pond, and the same beat of the tune that has no row for the absent frog.
pub spec data Pair { full: Pond, less: Pond, absent: Size }

// Where a frog of the lesser pond is in the full one.
spec fn Pair.row(self, frog: Int) -> Int {
  if frog < @absent { frog } else { frog + 1 }
}

spec fn Pair.frog_in(self, row: Int) -> Int {
  if row < @absent { row } else { row - 1 }
}

pub spec fn Pair.is_alike(self) -> Bool {
  @moves_alike()
    and @full.depths == @less.depths
    and @full.sink_beats == @less.sink_beats
    and @turns_alike()
}

spec fn Pair.moves_alike(self) -> Bool {
  @absent < @full.moves.size
    and @full.moves.size == @less.moves.size + 1
    and not @full.moves[@absent].is_in_pond()
    and every frog, move in @less.moves {
      twin = @full.moves[@row(frog)]
      twin.from == move.from
        and twin.to == move.to
        and twin.lands() == move.lands()
        and twin.is_in_pond() == move.is_in_pond()
        and (if twin.choice is :away(_) or move.choice is :away(_) { twin.choice == move.choice })
        and @full.ages[@row(frog)] == @less.ages[frog]
    }
}

spec fn Pair.turns_alike(self) -> Bool {
  every frog in 0..@less.moves.size {
    every other in 0..@less.moves.size {
      @full.runs[@row(frog)][@row(other)] == @less.runs[frog][other]
        and @full.is_ahead(@row(frog), @row(other)) == @less.is_ahead(frog, other)
    }
  }
}

proof fn Pair.opens_alike(self) {
  require @absent < @full.moves.size and @full.moves.size == @less.moves.size + 1
  require (every at, frog in @full.queue { frog == at })
    and every at, frog in @less.queue { frog == at }
  require (every row in @full.runs { row.all(run => run == 0) })
    and every row in @less.runs { row.all(run => run == 0) }
  claim @turns_alike()
}

proof fn Pair.same_pads_are_taken(self) {
  require @moves_alike()
  claim every pad: Pad { @full.has_frog(pad) == @less.has_frog(pad) }
  claim every pad: Pad { @full.has_landing(pad) == @less.has_landing(pad) }

  prove every row, move in @full.moves {
    row == @absent
      or (move.seat() == @less.moves[@frog_in(row)].seat()
        and move.lands() == @less.moves[@frog_in(row)].lands())
  }
}

spec fn Pair.with_stones(self, due: [Pad]) -> Pair {
  Pair { ..self, full: @full.with_stones(due), less: @less.with_stones(due) }
}

proof fn Pair.stones_keep_alike(self, due: [Pad]) {
  require @is_alike()

  spec laid = @with_stones(due)
  claim laid.is_alike()
  claim every pad: Pad { laid.full.stones.has(pad) == laid.less.stones.has(pad) }

  @same_pads_are_taken()
}

// One beat in both ponds.
spec data Leap { before: Pair, after: Pair }

spec fn Leap.follows_rules(self) -> Bool {
  @before.is_alike()
    and @after.absent == @before.absent
    and (every pad: Pad { @before.full.stones.has(pad) == @before.less.stones.has(pad) })
    and @before.full.leads_to(@after.full)
    and @before.less.leads_to(@after.less)
    and not @after.full.moves[@after.absent].lands()
    and every frog, move in @after.less.moves {
      @after.full.moves[@before.row(frog)].length == move.length
    }
}

spec fn Leap.full_wants(self, row: Int, pad: Int) -> Bool {
  @before.full.wants(row, pad, @after.full.lengths(), @after.full.seats())
}

spec fn Leap.less_wants(self, frog: Int, pad: Int) -> Bool {
  @before.less.wants(frog, pad, @after.less.lengths(), @after.less.seats())
}

spec fn Leap.wants_alike(self, pad: Int) -> Bool {
  not @full_wants(@before.absent, pad) and every frog in 0..@before.less.moves.size {
    @full_wants(@before.row(frog), pad) == @less_wants(frog, pad)
  }
}

// If the pad is open, the frog gets it in both ponds or in neither.
spec fn Leap.agrees(self, frog: Int, pad: Int) -> Bool {
  if @before.less.is_open(pad) {
    (@after.full.seats()[@before.row(frog)] == pad) == (@after.less.seats()[frog] == pad)
  }
}

spec fn Leap.agrees_below(self, end: Int) -> Bool {
  every frog in 0..@before.less.moves.size {
    every pad in 0..end { @agrees(frog, pad) }
  }
}

proof fn Leap.same_pads_are_open(self) {
  require @follows_rules()
  claim every pad: Int { @before.full.is_open(pad) == @before.less.is_open(pad) }

  @before.same_pads_are_taken()
}

// Whether a frog wants a pad depends only on whether it got a lower one.
proof fn Leap.same_frogs_want(self, pad: Pad) {
  require @follows_rules() and @agrees_below(pad)
  claim @wants_alike(pad)

  @same_pads_are_open()
}

proof fn Leap.same_run(self, pad: Pad, frog: Size) {
  require @follows_rules() and frog < @before.less.moves.size and @wants_alike(pad)

  spec full_run =
    @before.full.run_at(@before.row(frog), pad, @after.full.lengths(), @after.full.seats())
  spec less_run = @before.less.run_at(frog, pad, @after.less.lengths(), @after.less.seats())
  claim full_run == less_run

  prove every other in 0..@before.less.moves.size {
    if @less_wants(other, pad) {
      @before.full.runs[@before.row(frog)][@before.row(other)] <= full_run
    }
  }

  prove less_run <= full_run
  prove every row in 0..@before.full.moves.size {
    if @full_wants(row, pad) {
      @less_wants(@before.frog_in(row), pad)
        and @before.less.runs[frog][@before.frog_in(row)]
          == @before.full.runs[@before.row(frog)][row]
    }
  }
}

// Two frogs can't each have priority over the other.
proof fn Leap.same_frog_wins(self, pad: Pad, frog: Size) {
  require @follows_rules() and @wants_alike(pad) and frog < @before.less.moves.size
  claim @agrees(frog, pad)

  @same_pads_are_open()
  if @agrees(frog, pad) { return }
  prove @less_wants(frog, pad) and @full_wants(@before.row(frog), pad)
  row = @after.full.seats().find(pad) else 0
  other = @after.less.seats().find(pad) else 0
  prove @after.full.seats()[row] == pad and @after.less.seats()[other] == pad
  prove @full_wants(row, pad) and @less_wants(other, pad)
  rival = @before.frog_in(row)
  prove row != @before.absent and @before.row(rival) == row and rival != other
  prove @less_wants(rival, pad) and @full_wants(@before.row(other), pad)
  @same_run(pad, other)
  @same_run(pad, rival)
  prove @before.less.loses_pad(rival, other, @after.less.lengths(), @after.less.seats())
  prove @before.full.loses_pad(@before.row(other), row, @after.full.lengths(), @after.full.seats())
}

proof fn Leap.same_pads_are_given(self, end: Size) {
  require @follows_rules() and end <= pad_count
  claim @agrees_below(end)

  if end == 0 { return }
  @same_pads_are_given(end - 1)
  @same_frogs_want(end - 1)
  prove every frog in 0..@before.less.moves.size { @agrees(frog, end - 1) } by {
    @same_frog_wins(end - 1, frog)
  }
}

proof fn Leap.same_moves(self) {
  require @follows_rules()
  claim @after.moves_alike()

  @same_pads_are_open()
  @same_pads_are_given(pad_count)
  prove every frog, seat in @after.less.seats() { @after.full.seats()[@before.row(frog)] == seat }
}

proof fn Leap.same_contests(self, winner: Size) {
  require @follows_rules() and @after.moves_alike() and winner < @before.less.moves.size

  spec (full, less) = (@after.full, @after.less)
  claim every loser in 0..less.moves.size {
    @before.full.loses_pad(@before.row(loser), @before.row(winner), full.lengths(), full.seats())
      == @before.less.loses_pad(loser, winner, less.lengths(), less.seats())
  }

  claim @before.full.wins_pad(@before.row(winner), full.lengths(), full.seats())
    == @before.less.wins_pad(winner, less.lengths(), less.seats())

  pad = less.seats()[winner] else return
  @same_frogs_want(pad)
  prove every row in 0..full.moves.size {
    if @full_wants(row, pad) { @less_wants(@before.frog_in(row), pad) }
  }
}

proof fn Leap.same_turns(self, frog: Size, other: Size) {
  require @follows_rules() and @after.moves_alike() and max(frog, other) < @before.less.moves.size
  claim @after.full.runs[@after.row(frog)][@after.row(other)] == @after.less.runs[frog][other]
  claim @after.full.is_ahead(@after.row(frog), @after.row(other))
    == @after.less.is_ahead(frog, other)

  @same_contests(frog)
  @same_contests(other)
  @before.less.one_is_ahead(frog, other)
  @after.less.one_is_ahead(frog, other)
  @after.full.one_is_ahead(@after.row(frog), @after.row(other))
}

proof fn Leap.ends_alike(self) {
  require @follows_rules()
  claim @after.is_alike()

  @same_moves()
  @after.same_pads_are_taken()
  prove every frog in 0..@after.less.moves.size {
    every other in 0..@after.less.moves.size {
      @after.full.runs[@after.row(frog)][@after.row(other)] == @after.less.runs[frog][other]
        and @after.full.is_ahead(@after.row(frog), @after.row(other))
          == @after.less.is_ahead(frog, other)
    }
  } by {
    @same_turns(frog, other)
  }
}
