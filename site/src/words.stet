// Sentences that explain what the frogs do. Beats are counted from 1 here, as a musician would.
import ./frog { JumpsError, max_jump, max_jumps }
import ./pad { Pad }
import ./passage { Passage, whole_tune }
import ./pond { Move, Obstacle, Pond }
import ./preview { Preview, changed_frogs }
import ./score { Score }
import ./tune { compose, first_landing }

pub fn describe_move(score: Score, tune: [Pond], frog: Size, move: Move) -> Text {
  note = score.scale.note_name(move.to)
  match move.choice {
    :away(_) => describe_joining(score, tune, frog)
    :kept_out(obstacle) => "Waits to join, as {blame(score, obstacle, move.to)}."
    :start => "Starts on {note}."
    :wait => "Waits on {note}."
    :backward => "Back {move.length} to {note}."
    :forward(behind) =>
      "Forward {move.length} to {note}, as {blame(score, behind, move.from - move.length)}."
    :rest(:bank, :bank) => "Rests, as a jump of {move.length} would leave the pond either way."
    :rest(behind, ahead) => "Rests, as {blame(score, behind, move.from - move.length)} and {blame(score, ahead, move.from + move.length)}."
  }
}

fn describe_joining(score: Score, tune: [Pond], frog: Size) -> Text {
  (home, due) = (score.scale.note_name(score.frogs[frog].home), score.frogs[frog].joins_on)
  if due > score.beats { return "Never joins, as the tune ends before beat {due}." }
  beat =
    first_landing(tune, frog) else return "Never joins, as {home} isn’t free from beat {due} on."

  if beat + 1 == due { return "Joins on beat {due}." }
  "Joins on beat {beat + 1}, as {home} isn’t free on beat {due}."
}

fn blame(score: Score, obstacle: Obstacle, place: Int) -> Text {
  note = Pad.of(place).map(pad => score.scale.note_name(pad)) else ""
  match obstacle {
    :bank => if place < 0 {
      "there’s no pad that far back"
    } else {
      "there’s no pad that far forward"
    }
    :stone => "{note} has a stone"
    :sunk => "{note} is sunk"
    :sitter(frog) => "{name(score, frog)} was on {note}"
    :rival(frog) => "it was {name(score, frog)}’s turn to have {note}"
  }
}

pub fn describe_mistake(error: JumpsError) -> Text {
  match error {
    :empty => "Give at least one jump, such as 3 5 2."
    :too_many => "A frog can remember only {max_jumps} jumps."
    :not_a_jump(word) => "“{word}” isn’t a whole number from 0 to {max_jump}."
  }
}

pub fn describe_preview(score: Score, preview: Preview) -> Text {
  note = score.scale.note_name(preview.pad)
  if score.resident(preview.pad) is some(character) {
    return "{note} is {character.label}’s home, so a stone can’t go there."
  }

  has_stone = score.stones.has_in(preview.pad, preview.passage)
  place = note + describe_passage(score, preview.passage)
  deed = if has_stone { "Lifting the stone from {place}" } else { "A stone on {place}" }
  beat = preview.first_change else {
    is_throughout = preview.passage == whole_tune
      and (not has_stone or every at in 0..score.beats { score.stones.has(preview.pad, at) })
    reason = if is_throughout { "no frog wants that pad" } else { "no frog would land there then" }
    return "{deed} would change nothing, since {reason}."
  }

  (now, then) = (compose(score)[beat], preview.tune[beat])
  changes = changed_frogs(now, then).map(frog => {
    "{name(score, frog)} would {outcome(score, then.moves[frog])}"
  })

  "{deed} would first change beat {beat + 1}: {changes.join(", and ")}."
}

fn describe_passage(score: Score, passage: Passage) -> Text {
  if passage == whole_tune { return "" }
  (from, to) = (passage.first + 1, passage.last_in(score.beats) + 1)
  if from == to { " for beat {from}" } else { " for beats {from} to {to}" }
}

fn outcome(score: Score, move: Move) -> Text {
  match move.choice {
    :backward => "go back to {score.scale.note_name(move.to)}"
    :forward(_) => "go forward to {score.scale.note_name(move.to)}"
    else => "rest"
  }
}

fn name(score: Score, frog: Size) -> Text { score.frogs[frog].character.label }
