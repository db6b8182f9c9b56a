// Ponds to start from.
import ./frog { Character, Frog, Growth, Jumps, Pace, Rounds, Voice }
import ./pad { Pad }
import ./score { Score }

pub table Preset | label: Str {
  duet           | "Evening duet"
  solo           | "One small frog"
  recaman        | "Recamán’s frog"
  rivals         | "Rivals"
  lullaby        | "Lullaby"
  rain           | "Temple rain"
  chorus         | "Full chorus"
}

pub fn Preset.score(self) -> Score {
  match self {
    :duet => Score(
      [
        player(:fern, :marimba, 20, [1, 3, 5, 1], growth: 1, rounds: 4),
        player(:coral, :harp, 10, [5, 2, 7], growth: 1, rounds: 4, pace: 2),
      ],
      sink_beats: 8,
      tempo: 200,
    )
    :solo => Score(
      [player(:fern, :marimba, 14, [2, 4, 4], growth: 1, rounds: 5)],
      sink_beats: 8,
      tempo: 120,
      scale: :major,
    )
    :recaman => Score(
      [player(:fern, :harp, 0, [1], growth: 1, rounds: 16)],
      sink_beats: 20,
      tempo: 220,
      scale: :minor,
    )
    :rivals => Score(
      [player(:fern, :marimba, 14, [3, 2, 4]), player(:coral, :harp, 16, [2, 5, 4])],
      sink_beats: 6,
      tempo: 260,
      scale: :dorian,
    )
    :lullaby => Score(
      [
        player(:sunny, :bell, 20, [2, 0, 1, 0, 2, 1], growth: 1, rounds: 3),
        player(:iris, :flute, 12, [3, 2], growth: 1, rounds: 4, pace: 3),
        player(:coral, :harp, 5, [5, 3], pace: 4),
      ],
      sink_beats: 10,
      beats: 96,
      tempo: 160,
    )
    :rain => Score(
      [
        player(:iris, :droplet, 28, [2, 3, 2], growth: 2, rounds: 4),
        player(:sunny, :bell, 14, [4, 7], growth: 1, rounds: 6, pace: 2),
      ],
      sink_beats: 12,
      beats: 96,
      tempo: 280,
      scale: :hirajoshi,
    )
    :chorus => Score(
      [
        player(:fern, :marimba, 14, [2, 0, 1, 1, 1, 1, 1, 3], growth: 1, rounds: 4),
        player(:coral, :harp, 11, [2, 4, 2, 5], growth: 2, rounds: 2),
        player(:sunny, :bell, 28, [7], growth: 1, rounds: 8, pace: 2),
        player(:iris, :croak, 0, [4], pace: 4),
      ],
      sink_beats: 4,
      tempo: 300,
    )
  }
}

fn player(
  character: Character,
  voice: Voice,
  home: Pad,
  take jumps: Jumps,
  growth: Growth = 0,
  rounds: Rounds? = none,
  pace: Pace = 1,
) -> Frog {
  Frog { character, voice, home, jumps, growth, rounds, pace }
}
