import ./frog { Frog }
import ./pond { Choice }
import ./preview

const fern = Frog { character: :fern, voice: :marimba, home: 10, jumps: [2] }
const coral = Frog { character: :coral, voice: :harp, home: 12, jumps: [4] }

fn foresee(score: Score, pad: Pad) -> Text { describe_preview(score, preview.preview(score, pad)) }

test "a stone that no frog would meet changes nothing" {
  expect foresee(Score([fern], scale: :major), 7)
    == "A stone on C4 would change nothing, since no frog wants that pad."
}

// Fern takes pad 8, which sends Coral forward. With a stone on 8, Fern has nowhere to go.
test "only the frogs whose notes would change are named" {
  expect foresee(Score([fern, coral], scale: :major), 8)
    == "A stone on D4 would first change beat 2: Fern would rest."
}

// Fern is turned forward to pad 12, which Coral was going to take.
test "a stone can change one frog's note through another's" {
  expect foresee(Score([fern, Frog { ..coral, home: 16 }], scale: :major), 8)
    == "A stone on D4 would first change beat 2: Fern would go forward to A4, and Coral would go forward to B5."
}

fn explain(choice: Choice, to: Pad) -> Text {
  describe_move(Score([fern, coral], scale: :major), Move { from: 9, to, length: 2, choice })
}

expect explain(:backward, 7) == "Back 2 to C4."
expect explain(:forward(:rival(1)), 11) == "Forward 2 to G4, as it was Coral’s turn to have C4."
expect explain(:rest(:stone, :sitter(0)), 9) == "Rests, as C4 has a stone and Fern was on G4."
