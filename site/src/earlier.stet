// The player's own ponds that others have replaced.
import json { Json }
import ./presets { Preset }
import ./score { Score }

const max_ponds = 5

// The newest is first.
pub type Earlier { pub readonly ponds: List<Score> = [] }
  claim @ponds.size <= max_ponds
  // allow(slow-guard): there are at most five.
  claim every a in 0..@ponds.size {
    every b in 0..a { @ponds[a] != @ponds[b] }
  }

pub Earlier is Json

pub fn Earlier.new() -> Earlier { Earlier {} }

pub fn is_worth_keeping(replaced: Score, replacement: Score) -> Bool {
  replaced != replacement and Preset.all.all(preset => replaced != preset.score())
}

// The pond goes to the top, and those that were above it move down. A sixth pushes out the oldest.
pub fn Earlier.keep(edit self, pond: Score) {
  spec was = old @ponds
  spec place = was.find(pond) else was.size
  claim @ponds.size == min(max(was.size, place + 1), 5) and @ponds[0] == pond
  claim every at in 1..@ponds.size {
    @ponds[at] == was[if at <= place { at - 1 } else { at }]
  }

  if @ponds.find(pond) is some(at) { _ = @ponds.remove(at) }
  @ponds.insert(0, pond)
  @ponds.truncate(max_ponds)
}

// Each pond is saved on a line of its own, so that damage to one doesn't cost the others.
pub fn to_text(earlier: Earlier) -> Text { earlier.ponds.map(pond => json.encode(pond)).join("\n") }

pub fn from_text(text: Str) -> Earlier? {
  var earlier = Earlier()
  for line in reverse text.lines() {
    if json.try_decode<Score>(line) is some(pond) { earlier.keep(pond) }
  }

  earlier
}

// A pond that's been kept is listed until five different ones have been kept since.
pub proof fn only_five_others_push_a_pond_out(earlier: Earlier, mine: Score, since: [Score]) {
  claim is_below_only(after_keeping(earlier, mine, since).ponds, mine, since)

  last = since.last() else return
  before = since[..since.size - 1]
  only_five_others_push_a_pond_out(earlier, mine, before)
  a_pond_sinks_below_newer_ones(after_keeping(earlier, mine, before), mine, last, since)
}

proof fn a_pond_sinks_below_newer_ones(
  earlier: Earlier,
  mine: Score,
  newest: Score,
  since: [Score],
) {
  require since.has(newest) and is_below_only(earlier.ponds, mine, since)
  claim is_below_only(with_kept(earlier, newest).ponds, mine, since)
}

// Only ponds that were kept since are above mine, and there are five of them if it's gone.
spec fn is_below_only(listed: [Score], mine: Score, since: [Score]) -> Bool {
  place = listed.find(mine) else 5
  place <= listed.size and every at in 0..place { since.has(listed[at]) }
}

spec fn after_keeping(earlier: Earlier, mine: Score, since: [Score]) -> Earlier {
  last = since.last() else return with_kept(earlier, mine)
  with_kept(after_keeping(earlier, mine, since[..since.size - 1]), last)
}

spec fn with_kept(earlier: Earlier, pond: Score) -> Earlier {
  var kept = copy earlier
  kept.keep(pond)
  kept
}
