// Sentences that explain what the frogs do. Beats are counted from 1 here, as a musician would.
import ./pond { Move, Obstacle, Pad }
import ./preview { Preview, changed_frogs }
import ./score { Score }
import ./tune { compose }

pub fn describe_preview(score: Score, preview: Preview) -> Text {
  note = score.scale.note_name(preview.pad)
  if score.resident(preview.pad) is some(character) {
    return "{note} is {character.label}’s home, so a stone can’t go there."
  }

  has_stone = score.stones.has(preview.pad)
  deed = if has_stone { "Lifting the stone from {note}" } else { "A stone on {note}" }
  beat =
    preview.first_change else return "{deed} would change nothing, since no frog wants that pad."
  (now, then) = (compose(score)[beat], preview.tune[beat])
  changes = changed_frogs(now, then).map(frog => {
    "{name(score, frog)} would {outcome(score, then.moves[frog])}"
  })

  "{deed} would first change beat {beat + 1}: {changes.join(", and ")}."
}

fn outcome(score: Score, move: Move) -> Text {
  match move.choice {
    :backward => "go back to {score.scale.note_name(move.to)}"
    :forward(_) => "go forward to {score.scale.note_name(move.to)}"
    else => "rest"
  }
}

fn name(score: Score, frog: Size) -> Text { score.frogs[frog].character.label }
