// The notes that a beat sounds.
import ./frog { Voice }
import ./pad { pad_count }
import ./pond { Pond }
import ./score { Score }

// `pan` runs from -1 on the left to 1 on the right, and `seconds` is the time until the frog's
// next turn.
pub data Note { voice: Voice, hertz: F64, pan: F64, strength: F64, seconds: F64 }

pub fn notes_of(score: Score, pond: Pond) -> List<Note> {
  require pond.moves.size == score.frogs.size

  spec players = range_list(0, score.frogs.size).filter(at => pond.moves[at].lands())

  // Each frog who lands plays its pad once, in its own voice, and the others are silent.
  claim result.size == players.size
  claim every index, at in players {
    result[index].voice == score.frogs[at].voice
      and identical(result[index].hertz, score.scale.hertz(pond.moves[at].to))
  }

  // A note is soft exactly when its frog really went backward.
  claim every index, at in players {
    result[index].strength == if pond.moves[at].to < pond.moves[at].from { 0.7 } else { 1.0 }
  }

  var notes = List<Note>()
  for at, frog in score.frogs {
    move = pond.moves[at]
    pad = move.note() else continue
    notes.push(Note {
      voice: frog.voice,
      hertz: score.scale.hertz(pad),
      pan: 1.2 * F64(pad) / F64(pad_count - 1) - 0.6,
      // A frog who's forced forward lands harder, which gives the melody its accents.
      strength: if move.choice is :backward { 0.7 } else { 1.0 },
      seconds: score.beat_seconds() * F64(frog.pace),
    })
  }

  notes
}
