// Why no frog can be shut out. It's all proof, and none of it runs.
//
// A pad goes to a frog whose longest run over its rivals is shortest. So a run grows longer only if
// every rival has one as long over another, and then those runs form a ring. The winner breaks that
// ring by beating them all, so a ring of the longest runs never closes.

// `runs[a][b]` is how many times running frog a has beaten frog b. This holds on every beat.
pub spec fn are_fair(runs: [List<Size>]) -> Bool {
  opaque
  is_table(runs) and every a in 0..runs.size {
    every b in 0..runs.size {
      runs[a][b] < runs.size and every c in 0..runs.size {
        every d in 0..runs.size { not is_trap(runs, a, b, c, d) }
      }
    }
  }
}

spec fn is_table(runs: [List<Size>]) -> Bool {
  runs.size <= 4 and (every row in runs { row.size == runs.size }) and every a in 0..runs.size {
    every b in 0..runs.size { runs[a][b] == 0 or runs[b][a] == 0 }
  }
}

// The frogs are placed so that some order of meetings could take a run past its limit.
spec fn is_trap(runs: [List<Size>], a: Int, b: Int, c: Int, d: Int) -> Bool {
  ring = min(runs[a][b], min(runs[b][c], runs[c][a]))
  short_way = min(runs[b][d], runs[d][a])
  long_way = min(runs[b][c], min(runs[c][d], runs[d][a]))

  // Three or four frogs form a ring of runs that are all at the limit.
  is_full_ring = ring >= max(runs.size - 1, 2) or min(runs[a][b], long_way) >= 3

  // Three form a ring of runs of 2, and the fourth gives another way round from b to a.
  is_double_ring = ring >= 2 and d != c and (short_way >= 2 or long_way >= 3)
  is_full_ring or is_double_ring
}

// The runs before and after a beat.
pub spec data Step { before: List<List<Size>>, after: List<List<Size>> }

pub spec fn Step.beats(self, a: Int, b: Int) -> Bool { @after[a][b] > @before[a][b] }

// If a beat b, then b had as long a run as any of a's, over one of the frogs who wanted that pad.
pub spec fn Step.is_fair_to(self, a: Int, b: Int) -> Bool {
  if @beats(a, b) {
    @after[a][b] == @before[a][b] + 1 and every c in 0..@before.size {
      if @beats(a, c) and @before[a][c] > 0 {
        any d in 0..@before.size { (d == a or @beats(a, d)) and @before[b][d] >= @before[a][c] }
      }
    }
  }
}

spec fn Step.follows_rule(self) -> Bool {
  is_table(@before)
    and is_table(@after)
    and @after.size == @before.size
    and every a in 0..@before.size {
      every b in 0..@before.size { @is_fair_to(a, b) }
    }
}

pub proof fn Step.keeps_runs_fair(self) {
  require are_fair(@before) and @follows_rule()
  claim are_fair(@after)

  prove every a in 0..@before.size {
    every b in 0..@before.size { @after[a][b] < @before.size }
  } by {
    @keeps_limit(a, b)
  }

  prove every a in 0..@before.size {
    every b in 0..@before.size {
      every c in 0..@before.size {
        every d in 0..@before.size { not is_trap(@after, a, b, c, d) }
      }
    }
  } by {
    @sets_no_trap(a, b, c, d)
  }
}

// A run at the limit could grow only if it led to a ring of such runs.
proof fn Step.keeps_limit(self, a: Size, b: Size) {
  require are_fair(@before) and @follows_rule() and max(a, b) < @before.size
  claim @after[a][b] < @before.size

  if @after[a][b] < @before.size { return }
  c = @link(a, b, b)
  if c == a { return }
  d = @link(a, b, c)
  prove not is_trap(@before, a, b, c, d)
  if d == a { return }
  prove not is_trap(@before, b, c, d, a)
}

// For a frog who lost to a, the rival over whom it had a run as long as a's over b.
spec fn Step.link(self, a: Size, b: Size, frog: Size) -> Size {
  require @follows_rule() and max(a, max(b, frog)) < @before.size
  require @beats(a, b) and @before[a][b] > 0 and @beats(a, frog)
  claim result < @before.size and (result == a or @beats(a, result))
  claim @before[frog][result] >= @before[a][b]

  prove @is_fair_to(a, frog)

  range_list(0, @before.size)
      .first_where(d => (d == a or @beats(a, d)) and @before[frog][d] >= @before[a][b])
    else 0
}

// If a's run over b grew while z kept its run over a, then z wasn't among the rivals. So the ring
// went through the fourth frog, whose run over a has now ended.
proof fn Step.needed_ring(self, z: Size, a: Size, b: Size, other: Size) {
  require @follows_rule() and max(max(z, a), max(b, other)) < @before.size
  claim if @beats(a, b) and @before[a][b] > 0 and @after[z][a] > 0 {
    @before.size == 4
      and if other != z and other != a and other != b {
        @after[other][a] == 0 and min(@before[b][other], @before[other][a]) >= @before[a][b]
      }
  }
}

// Each run in a trap follows another, so one that just grew needed a ring through the fourth frog.
// Either that ring contradicts the trap, or it made a trap already. The three cases are a full ring
// of three, a ring of four, and two rings of three that share a run.
proof fn Step.sets_no_trap(self, a: Size, b: Size, c: Size, d: Size) {
  require are_fair(@before) and @follows_rule() and max(max(a, b), max(c, d)) < @before.size
  claim not is_trap(@after, a, b, c, d)

  if min(@after[a][b], min(@after[b][c], @after[c][a])) >= max(@before.size - 1, 2) {
    fourth = if @before.size == 4 { 6 - a - b - c } else { a }
    @needed_ring(c, a, b, fourth)
    @needed_ring(a, b, c, fourth)
    @needed_ring(b, c, a, fourth)
    prove not is_trap(@before, a, b, c, fourth)
    prove not is_trap(@before, b, c, a, fourth)
    prove not is_trap(@before, c, a, b, fourth)
  } else if min(min(@after[a][b], @after[b][c]), min(@after[c][d], @after[d][a])) >= 2 {
    @needed_ring(d, a, b, c)
    @needed_ring(a, b, c, d)
    @needed_ring(b, c, d, a)
    @needed_ring(c, d, a, b)
    prove not is_trap(@before, a, b, c, d)
    prove not is_trap(@before, b, c, d, a)
    prove not is_trap(@before, c, d, a, b)
    prove not is_trap(@before, d, a, b, c)
  } else {
    @needed_ring(c, a, b, d)
    @needed_ring(a, b, c, d)
  }
}
