const fern = Frog { character: :fern, voice: :marimba, home: 4, jumps: [1] }
const alone = Score { frogs: [fern], sink_beats: 4, beats: 16, tempo: 120, scale: :major }

test "a stone is dropped and lifted, but never on a home" {
  var score = alone
  score.toggle_stone(4)
  score.toggle_stone(9)
  expect score.stones == [9]
  score.toggle_stone(9)
  expect score == alone
}

test "four frogs fit, each well away from the rest, and the last one can't leave" {
  var score = alone
  for _ in 0..5 { score.add_frog() }
  expect score.frogs.map(frog => Int(frog.home)) == [4, 16, 10, 22]
  for character in Character.all { score.remove_frog(character) }
  expect score.frogs.map(frog => frog.character) == [:iris]
}

test "no frog joins a pond that's full of stones" {
  var score = alone
  for pad in 0..pad_count { score.toggle_stone(pad) }
  expect score.newcomer() is none
}

test "a frog can't move in with a stone or another frog" {
  var score = alone
  score.add_frog()
  score.toggle_stone(9)
  for home in [9, 16] { score.update_frog(Frog { ..fern, home }) }
  expect score.frogs[0] == fern
  score.update_frog(Frog { ..fern, home: 5 })
  expect score.frogs[0].home == 5
}

test "a score that breaks its rules isn't read" {
  text = json.encode(alone)
  expect json.try_decode<Score>(text) == alone
  expect json.try_decode<Score>(text.replace(`"stones":[]`, `"stones":[4]`)) is none
  expect json.try_decode<Score>(text.replace(`"stones":[]`, `"stones":[7,7]`)) is none
  expect json.try_decode<Score>(text.replace(`"tempo":120`, `"tempo":0`)) is none
}
