import ./testing/samples { span, throughout }

const fern = Frog { character: :fern, voice: :marimba, home: 4, jumps: [1] }
const alone = Score { frogs: [fern], sink_beats: 4, beats: 16, tempo: 120, scale: :major }

test "a stone is dropped and lifted, but never on a home" {
  var score = alone
  score.toggle_stone(4, whole_tune)
  score.toggle_stone(9, whole_tune)
  expect score.stones == throughout([9])
  score.toggle_stone(9, whole_tune)
  expect score == alone
}

test "four frogs fit, each well away from the rest, and the last one can't leave" {
  var score = alone
  for _ in 0..5 { score.add_frog() }
  expect score.frogs.map(frog => Int(frog.home)) == [4, 16, 10, 22]
  for character in Character.all { score.remove_frog(character) }
  expect score.frogs.map(frog => frog.character) == [:iris]
}

test "no frog joins a pond that's full of stones" {
  var score = alone
  for pad in 0..pad_count { score.toggle_stone(pad, whole_tune) }
  expect score.newcomer() is none
}

test "a frog can't move in with a stone or another frog" {
  var score = alone
  score.add_frog()
  score.toggle_stone(9, whole_tune)
  for home in [9, 16] { score.update_frog(Frog { ..fern, home }) }
  expect score.frogs[0] == fern
  score.update_frog(Frog { ..fern, home: 5 })
  expect score.frogs[0].home == 5
}

test "a score that breaks its rules isn't read" {
  text = json.encode(alone)
  expect json.try_decode<Score>(text) == alone
  expect json.try_decode<Score>(text.replace(`"tempo":120`, `"tempo":0`)) is none
}

test "a score from before passages has its stones throughout, unless it breaks its rules" {
  text = json.encode(alone).replace(`"stet_version":2,`, "")
  expect json.try_decode<Score>(text.replace(`"stones":[]`, `"stones":[9,7]`))
    == Score { ..alone, stones: throughout([7, 9]) }
  expect json.try_decode<Score>(text.replace(`"stones":[]`, `"stones":[4]`)) is none
  expect json.try_decode<Score>(text.replace(`"stones":[]`, `"stones":[7,7]`)) is none
}

test "a click lifts if any beat of the passage has a stone, and other beats keep theirs" {
  var score = alone
  for passage in [span(3, 9), span(9, 12), span(5, 6), span(12, 14)] {
    score.toggle_stone(9, passage)
  }

  expect score.stones.stays(9) == [span(3, 4), span(7, 8), span(12, 14)]
  score.toggle_stone(2, span(14, 15))
  expect score.stones.count_in(span(4, 13)) == 1 and score.stones.count_in(span(4, 14)) == 2
  score.lift_stones(span(4, 14))
  expect score.stones.stays(9) == [span(3, 3)] and score.stones.stays(2) == [span(15, 15)]
}

test "a stone beyond the tune's end still can't share a pad with a home" {
  var score = alone
  for pad in [4, 9] { score.toggle_stone(pad, span(128, 128)) }
  score.update_frog(Frog { ..fern, home: 9 })
  expect score.frogs[0] == fern and score.stones.pads_on(127) == [9]
  text = json.encode(score)
  expect json.try_decode<Score>(text) == score
  expect json.try_decode<Score>(text.replace(`"pad":9`, `"pad":4`)) is none
}
