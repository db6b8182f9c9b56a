import ./frog { Frog }
import ./pond { Choice }
import ./presets { Preset }
import ./preview
import ./testing/generators { crowd, full_size, with_latecomers, with_passing_stones }
import ./testing/model { model, model_lengths, model_story }
import ./testing/samples { span }

const fern = Frog { character: :fern, voice: :marimba, home: 10, jumps: [2] }
const coral = Frog { character: :coral, voice: :harp, home: 12, jumps: [4] }

fn described_preview(score: Score, pad: Pad, passage: Passage = whole_tune) -> Text {
  describe_preview(score, preview.preview(score, pad, passage))
}

test "a stone that no frog would meet changes nothing" {
  expect described_preview(Score([fern], scale: :major), 7)
    == "A stone on C4 would change nothing, since no frog wants that pad."
}

test "a passage that runs to the end is named by the tune's last beat" {
  score = Score([fern], scale: :major)
  expect described_preview(score, 7, passage: span(49, 128))
    == "A stone on C4 for beats 49 to 64 would change nothing, since no frog would land there then."
  expect described_preview(score, 7, passage: span(64, 128))
    == "A stone on C4 for beat 64 would change nothing, since no frog would land there then."
}

test "lifting a stone says that no frog wants its pad only if it covers the whole tune" {
  var score = Score([fern], scale: :major)
  score.toggle_stone(7, span(1, 63))
  expect described_preview(score, 7)
    == "Lifting the stone from C4 would change nothing, since no frog would land there then."
  score.beats = 63
  expect described_preview(score, 7)
    == "Lifting the stone from C4 would change nothing, since no frog wants that pad."
}

test "rivals who are both kept off a pad by a stone haven't competed for it" {
  var score = Preset.rivals.score()
  expect compose(score).find_where(pond => pond.runs != [[0, 0], [0, 0]]) == 8
  score.toggle_stone(3, span(9, 9))
  tune = compose(score)
  expect [0, 1].map(at => describe_move(score, tune, at, tune[8].moves[at])) == [
    "Rests, as there’s no pad that far back and G3 has a stone.",
    "Forward 5 to C5, as G3 has a stone.",
  ]
  expect tune.find_where(pond => pond.runs != [[0, 0], [0, 0]]) == 17
  expect describe_move(score, tune, 1, tune[17].moves[1])
    == "Forward 5 to A5, as it was Fern’s turn to have E4."
}

// Fern takes pad 8, which sends Coral forward. With a stone on 8, Fern has nowhere to go.
test "only the frogs whose notes would change are named" {
  expect described_preview(Score([fern, coral], scale: :major), 8)
    == "A stone on D4 would first change beat 2: Fern would rest."
}

// Fern is turned forward to pad 12, which Coral was going to take.
test "a stone can change one frog's note through another's" {
  expect described_preview(Score([fern, Frog { ..coral, home: 16 }], scale: :major), 8)
    == "A stone on D4 would first change beat 2: Fern would go forward to A4, and Coral would go forward to B5."
}

fn explain(choice: Choice, to: Pad) -> Text {
  score = Score([fern, coral], scale: :major)
  describe_move(score, compose(score), 0, Move { from: 9, to, length: 2, choice })
}

expect explain(:backward, 7) == "Back 2 to C4."
expect explain(:forward(:rival(1)), 11) == "Forward 2 to G4, as it was Coral’s turn to have C4."
expect explain(:rest(:stone, :sitter(0)), 9) == "Rests, as C4 has a stone and Fern was on G4."

test "every explanation in a tune tells what happened in the plain model" (seed: Int) {
  stony = with_passing_stones(crowd(seed), seed)
  for score in [crowd(seed), full_size(seed), stony, with_latecomers(stony, seed)] {
    (tune, seats) = (compose(score), model(score))
    for at, frog in score.frogs {
      lengths = model_lengths(frog, score.beats)
      for beat, pond in tune {
        expect describe_move(score, tune, at, pond.moves[at])
          == model_story(score, seats, beat, at, lengths)
      }
    }
  }
}

test "a frog first lands on the beat that its row promises, and never if it promises none" (
  seed: Int,
) {
  for plain in [crowd(seed), full_size(seed)] {
    score = with_passing_stones(with_latecomers(plain, seed), seed)
    tune = compose(score)
    for at, frog in score.frogs {
      landing = tune.find_where(pond => pond.moves[at].note() is not none)
      for pond in tune[..min(frog.joins_on - 1, tune.size)] {
        told = describe_move(score, tune, at, pond.moves[at]).replace(",", ".")
        expect told.cut('.').0
          == if landing is some(beat) { "Joins on beat {beat + 1}" } else { "Never joins" }
      }
    }
  }
}
