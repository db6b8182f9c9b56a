// The list by itself. earlier_page.tests has when the page adds to it, and what it says.
import ./passage { whole_tune }
import ./score { Tempo }
import ./testing/generators { full_size }
import ./testing/samples { pond_at }

fn keeping(tempos: [Tempo]) -> Earlier {
  var earlier = Earlier()
  for tempo in tempos { earlier.keep(pond_at(tempo)) }

  earlier
}

fn tempos(earlier: Earlier?) -> List<Int> { (earlier else Earlier()).ponds.map(pond => pond.tempo) }

expect tempos(keeping([61, 62, 63, 64, 65, 66])) == [66, 65, 64, 63, 62]
expect tempos(keeping([61, 62, 63, 64, 65, 63])) == [63, 65, 64, 62, 61]

test "the order in which its stones were dropped doesn't make a pond another one" {
  var first = pond_at(61), second = pond_at(61)
  for pad in [3, 5] { first.toggle_stone(pad, whole_tune) }

  for pad in [5, 3] { second.toggle_stone(pad, whole_tune) }

  var earlier = Earlier()
  for pond in [first, pond_at(61), second] { earlier.keep(pond) }

  expect earlier.ponds == [second, pond_at(61)]
  expect not is_worth_keeping(first, second) and is_worth_keeping(first, pond_at(61))
}

test "a ready-made pond is worth keeping only once it has been changed" {
  var pond = each(Preset.all).score()
  expect not is_worth_keeping(pond, pond_at(61))
  pond.toggle_stone(1, whole_tune)
  expect is_worth_keeping(pond, pond_at(61))
}

test "what's saved is read back exactly" (seeds: List<Int>) {
  var earlier = Earlier()
  for seed in seeds { earlier.keep(full_size(seed)) }

  expect from_text(to_text(earlier)) == earlier
}

test "a damaged pond is left out, and the others are still read" {
  text = to_text(keeping([61, 62, 63]))
  expect tempos(from_text(text.replace(`"tempo":62`, `"tempo":2`))) == [63, 61]
  expect tempos(from_text(text.replace(`"tempo":62`, `"tem`))) == [63, 61]
  expect tempos(from_text(text.first_bytes(text.size - 9))) == [63, 62]
  expect tempos(from_text("{text}\n{text}")) == [63, 62, 61] and tempos(from_text("")) == []
}
