// Ponds that are written out by hand, and links to them.
import codec
import ../frog { Character, Frog, Jump, Jumps }
import ../link
import ../pad { Pad, all_pads }
import ../passage { Passage, whole_tune }
import ../pond { Pond, SinkBeats }
import ../presets { Preset }
import ../scale { Scale }
import ../schedule { Schedule }
import ../score { Score, Tempo }

// Beats are counted from 1 here, as they are on the page.
pub fn span(from: Int, to: Int) -> Passage { Passage { first: from - 1, last: to - 1 } }

// Stones that lie on these pads on every beat. schedule.tests checks that they do.
pub fn throughout(pads: [Pad]) -> Schedule {
  var stones = Schedule()
  for pad in pads { stones.set(pad, whole_tune, true) }

  stones
}

// The first beat of a pond whose frogs all join at once.
pub fn all_home(homes: [Pad], stones: [Pad], sink_beats: SinkBeats) -> Pond {
  Pond(homes, homes.map(_ => Size(0)), stones, sink_beats)
}

// A pond in C major, with one jump for each frog, whose homes are given as notes.
pub fn pond_of(sink_beats: SinkBeats, players: [(Str, Jump)]) -> Score {
  var frogs = List<Frog>()
  for at, (note, jump) in players {
    home =
      all_pads.first_where(pad => Scale.major.note_name(pad) == note) else panic("no such note")
    frogs.push(Frog { character: Character.all[at], voice: :harp, home, jumps: [jump] })
  }

  Score(frogs, sink_beats: sink_beats, scale: :major)
}

// On beat 20, Fern, Coral and Iris all want G3, and would all have to stand aside.
pub fn deadlocked_pond() -> Score { pond_of(1, [("C4", 1), ("E3", 2), ("F3", 3), ("D4", 4)]) }

// A pond that's known by its tempo.
pub fn pond_at(tempo: Tempo) -> Score {
  var score = Preset.solo.score()
  score.tempo = tempo
  score
}

// A pond that's known by the jumps of its only frog.
pub fn pond_with(jumps: Jumps) -> Score {
  Score([Frog { character: :fern, voice: :marimba, home: 14, jumps }], scale: :major)
}

// Evening duet, with other jumps for Fern.
pub fn duet_with(jumps: Jumps) -> Score {
  var score = Preset.duet.score()
  score.update_frog(Frog { ..score.frogs[0], jumps })
  score
}

// Evening duet with a stone on F5, as the page wrote it before there were passages.
pub const old_pond = `{"frogs":[{"character":"fern","voice":"marimba","home":20,"jumps":[1,3,5,1],"growth":1,"rounds":4,"pace":1},{"character":"coral","voice":"harp","home":10,"jumps":[5,2,7],"growth":1,"rounds":4,"pace":2}],"stones":[15],"sink_beats":8,"beats":64,"tempo":200,"scale":"pentatonic"}`

// Evening duet with a stone on G4 for beats 33 to 48, from before a frog could join later.
pub const pond_before_joining = `{"stet_version":2,"frogs":[{"character":"fern","voice":"marimba","home":20,"jumps":[1,3,5,1],"growth":1,"rounds":4,"pace":1},{"character":"coral","voice":"harp","home":10,"jumps":[5,2,7],"growth":1,"rounds":4,"pace":2}],"stones":[{"pad":11,"from":33,"to":48}],"sink_beats":8,"beats":64,"tempo":200,"scale":"pentatonic"}`

pub const damaged_link = "/#pond=eyJmcm9ncyI6"

pub fn link_to(score: Score) -> Text { "/#" + link.fragment_of(score) }

pub fn link_with(jumps: Jumps) -> Text { link_to(pond_with(jumps)) }

// A link that the page might not write itself, such as an old or an impossible one.
pub fn link_to_json(text: Str) -> Text { "/#pond=" + codec.base64_url(text) }
