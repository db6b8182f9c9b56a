import ./testing/samples { span, throughout }

data Setting { pad: Pad, passage: Passage, has_stone: Bool }

fn read(text: Str) -> Schedule? { json.try_decode<Schedule>(text) }

test "the tests' stones that lie throughout are on just their pads, on every beat" (
  pads: List<Pad>,
) {
  for pad, row in throughout(pads).rows { expect row == [pads.has(pad); 128] }
}

test "stones that meet become one, and lifting the middle of one leaves two" {
  var stones = Schedule()
  stones.set(5, span(10, 10), true)
  stones.set(5, span(3, 9), true)
  expect stones.stays(5) == [span(3, 10)] and stones.stays(6) == []
  stones.set(5, span(4, 8), false)
  expect stones.stays(5) == [span(3, 3), span(9, 10)]
  expect stones.pads_on(2) == [5] and stones.pads_on(3) == []
  expect stones.has_in(5, span(4, 9)) and not stones.has_in(5, span(4, 8))
}

test "a stone is written with its beats, and read in any order or pieces" {
  var stones = Schedule()
  stones.set(15, whole_tune, true)
  stones.set(11, span(33, 48), true)
  expect json.encode(stones) == `[{"pad":11,"from":33,"to":48},{"pad":15,"from":1,"to":128}]`
  expect read(
    `[{"pad":15,"from":1,"to":128},{"pad":11,"from":41,"to":48},{"pad":11,"from":33,"to":40}]`
  ) == stones
}

test "impossible beats aren't read, and nor are two stones on a pad at once" {
  expect read(`[{"pad":28,"from":1,"to":128}]`) is not none
  for stones in [
    `{"pad":28,"from":0,"to":128}`,
    `{"pad":28,"from":1,"to":129}`,
    `{"pad":28,"from":9,"to":8}`,
    `{"pad":28,"from":1.5,"to":8}`,
    `{"pad":28,"from":1}`,
    `{"pad":29,"from":1,"to":8}`,
    `{"pad":28,"from":9,"to":128},{"pad":28,"from":128,"to":128}`,
  ] {
    expect read("[{stones}]") is none
  }
}

test "any stones read back as they were, and a pad's stays never touch" (settings: List<Setting>) {
  var stones = Schedule()
  for setting in settings {
    stones.set(setting.pad % 3 * 14, setting.passage, setting.has_stone)
  }

  expect read(json.encode(stones)) == stones
  for pad in 0..pad_count {
    stays = stones.stays(pad)
    for at in 1..stays.size { expect stays[at - 1].last + 1 < stays[at].first }
  }
}
