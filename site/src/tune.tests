import random
import ./frog { Jump }
import ./pond { SinkBeats }
import ./presets { Preset }
import ./testing/generators {
  Sketch, crowd, full_size, score_of, with_latecomers, with_passing_stones,
}
import ./testing/model { model, nowhere, play_model }
import ./testing/samples { all_home, deadlocked_pond, pond_of }
import ./words

fn pads_of(tune: [Pond], frog: Size) -> List<Int> { tune.map(pond => pond.moves[frog].to) }

test "a jump that grows by one, on pads that stay sunk, gives Recamán's sequence" {
  fern = Frog { character: :fern, voice: :marimba, home: 0, jumps: [1], growth: 1 }
  tune = compose(Score([fern], sink_beats: 32, beats: 18))
  expect pads_of(tune, 0) == [0, 1, 3, 6, 2, 7, 13, 20, 12, 21, 11, 22, 10, 23, 9, 24, 8, 25]
}

fn seats_in(score: Score) -> List<List<Int>> {
  compose(score).map(pond => pond.seats().map(seat => seat.map(pad => Int(pad)) else nowhere))
}

test "a tune agrees with a plain model" (
  sketches: List<Sketch>,
  stones: List<Pad>,
  sink: SinkBeats,
) {
  score = score_of(sketches, stones, sink)
  expect seats_in(score) == model(score)
}

test "a crowded tune agrees with the model" (seed: Int) {
  score = crowd(seed)
  expect seats_in(score) == model(score)
}

// Few crowds have a deadlock that matters, so each run tries many.
test "a tune is as it was when the queue broke deadlocks, unless a run reached 3" (seed: u32) {
  for offset in 0..20 {
    score = crowd(Int(seed) * 20 + offset)
    by_queue = play_model(score, :queue_in_deadlock)
    expect seats_in(score) == if by_queue.longest_run < 3 { by_queue.seats } else { model(score) }
  }
}

// The most times running that any frog loses to the same frog.
fn longest_losing_run(tune: [Pond]) -> Int {
  var losses = Map<(Int, Int), Int>(), longest = 0
  for pond in tune {
    for loser, move in pond.moves {
      for winner in 0..pond.moves.size {
        if not move.lost_to(winner) { continue }
        count = (losses.get((loser, winner)) else 0) + 1
        losses[(loser, winner)] = count
        losses[(winner, loser)] = 0
        longest = max(longest, count)
      }
    }
  }

  longest
}

// Few tunes have a deadlock, so here the frogs are sent to one pad in groups that are drawn.
test "however the frogs meet, none loses to another as many times running as there are frogs" (
  seed: Int,
) {
  var rng = random.new(seed)
  homes = List.filled_by(2 + rng.below(3), frog => Pad(frog))
  var pond = all_home(homes, [], 1), tune = List<Pond>()
  for _ in 0..100 {
    pond = pond.next(homes.map(home => if rng.below(3) == 0 { 0 } else { Size(20 - home) }))
    tune.push(pond)

    // The winner goes home.
    pond = pond.next(pond.moves.map(move => Size(move.to - move.from)))
  }

  expect longest_losing_run(tune) < homes.size
}

test "a full-size tune agrees with the model" (seed: Int) {
  score = full_size(seed)
  expect seats_in(score) == model(score)
}

test "a tune whose stones come and go agrees with the model" (seed: Int) {
  for plain in [crowd(seed), full_size(seed)] {
    score = with_passing_stones(plain, seed)
    expect seats_in(score) == model(score)
  }
}

test "a tune whose frogs join later agrees with the model" (seed: Int) {
  for plain in [crowd(seed), full_size(seed)] {
    score = with_passing_stones(with_latecomers(plain, seed), seed)
    expect seats_in(score) == model(score)
  }
}

// What the frogs do on a beat. When one is going to join depends on the later beats too.
fn described_moves(score: Score, tune: [Pond], beat: Size) -> List<Text> {
  List.filled_by(score.frogs.size, at => {
    move = tune[beat].moves[at]
    if move.choice is :away(_) { "Away." } else { words.describe_move(score, tune, at, move) }
  })
}

test "until a frog joins, the others do what they would without it, for the same reasons" (
  seed: Int,
) {
  score = with_passing_stones(with_latecomers(crowd(seed), seed), seed)
  for at, frog in score.frogs {
    var without = copy score
    without.remove_frog(frog.character)
    (tune, other) = (compose(score), compose(without))
    for beat, pond in tune {
      if pond.moves[at].lands() { break }
      var told = described_moves(score, tune, beat)
      _ = told.remove(at)
      expect told == described_moves(without, other, beat) and pond.depths == other[beat].depths
    }
  }
}

test "frogs who all join on one beat play their usual tune from there" (seed: Int, delay: u8) {
  plain = full_size(seed)
  silence = delay % 128
  var late = copy plain
  for frog in plain.frogs {
    late.update_frog(Frog { ..frog, joins_on: 1 + Int(silence) })
  }

  tune = compose(late)
  expect tune[..silence].all(pond => pond.moves.all(move => not move.lands()))
  expect tune[silence..] == compose(plain)[..128 - silence]
}

test "with both frogs joining on beat 9, Evening duet follows eight silent beats" {
  duet = Preset.duet.score()
  var late = copy duet
  for frog in duet.frogs { late.update_frog(Frog { ..frog, joins_on: 9 }) }
  expect seats_in(late) == List.filled(8, List.filled(2, nowhere)) + seats_in(duet)[..56]
}

test "a jump of 28 crosses the whole pond, to and fro, for 128 beats" {
  jumps = List.filled(12, Jump(28))
  fern = Frog { character: :fern, voice: :marimba, home: 28, jumps }
  expect pads_of(compose(Score([fern], sink_beats: 2, beats: 128)), 0)
    == List.filled_by(128, beat => if beat % 2 == 0 { 28 } else { 0 })
}

test "the queue alone gives every ready-made pond its tune" {
  score = each(Preset.all).score()
  expect seats_in(score) == model(score, turns: :queue_alone)
}

// Who took which pad from whom. Beats are counted from 1 here, as they are on the page.
fn contests(score: Score, beat: Int) -> List<Text> {
  moves = compose(score)[beat - 1].moves
  names = score.frogs.map(frog => frog.character.label)
  var found = List<Text>()
  for winner, won in moves {
    for loser, move in moves {
      if move.lost_to(winner) {
        found.push("{names[winner]} takes {score.scale.note_name(won.to)} from {names[loser]}")
      }
    }
  }

  found
}

fn notes_on(score: Score, beat: Int) -> List<Text> {
  compose(score)[beat - 1].moves.map(move => score.scale.note_name(move.to))
}

test "two frogs win by turns, though one of them also competes with a third" {
  score = pond_of(2, [("C6", 5), ("C5", 5), ("D3", 4)])
  expect seats_in(score)[..9] == model(score, turns: :queue_alone)[..9]
  for (beat, winner) in [(6, 1), (10, 2), (12, 1), (16, 2)] {
    expect notes_on(score, beat)[winner] == "E4"
  }

  var winners = List<Text>()
  for pond in compose(score) {
    if pond.moves[2].lost_to(1) { winners.push("Coral") }
    if pond.moves[1].lost_to(2) { winners.push("Sunny") }
  }

  expect winners == List.filled_by(20, at => Text(if at % 2 == 0 { "Coral" } else { "Sunny" }))
}

test "a win over a third frog doesn't cost a frog the turn that it's owed" {
  score = pond_of(1, [("C4", 5), ("D4", 6), ("F4", 1)])
  expect contests(score, 2) == ["Fern takes E3 from Coral"]
  expect contests(score, 3) == ["Coral takes D4 from Sunny"]
  expect contests(score, 4) == ["Coral takes E3 from Fern"]
}

test "of three frogs who want a pad, the two who beat one of the others stand aside" {
  score = pond_of(1, [("F3", 1), ("C3", 6), ("G3", 2)])
  expect contests(score, 2) == ["Fern takes E3 from Sunny", "Coral takes B3 from Sunny"]
  expect contests(score, 4).has("Sunny takes E3 from Fern")
  expect contests(score, 5) == ["Fern takes C3 from Coral", "Fern takes C3 from Sunny"]
  expect notes_on(score, 5) == ["C3", "A4", "G3"]
}

test "three frogs who keep meeting at a pad have it in rotation" {
  score = pond_of(1, [("G3", 3), ("C3", 1), ("F3", 2)])
  for (beat, winner) in [(2, 0), (4, 1), (6, 2), (8, 0)] {
    expect notes_on(score, beat)[winner] == "D3"
    expect compose(score)[beat - 1].moves.count(move => move.lost_to(winner)) == 2
  }
}

test "the queue decides when every frog who wants a pad has a run of 1 over another" {
  score = pond_of(2, [("D4", 6), ("C4", 5), ("F4", 2)])
  expect contests(score, 2) == ["Fern takes E3 from Coral", "Coral takes A4 from Sunny"]
  expect contests(score, 3) == ["Sunny takes D4 from Fern"]
  expect contests(score, 6) == ["Coral takes E3 from Fern", "Coral takes E3 from Sunny"]
  expect notes_on(score, 6) == ["C5", "E3", "B3"]
  expect first_turning(score) is none
}

// The first beat, counted from 1, that would differ if the queue alone broke deadlocks.
fn first_turning(score: Score) -> Int? {
  (now, then) = (seats_in(score), model(score, turns: :queue_in_deadlock))
  for beat, seats in now {
    if seats != then[beat] { return beat + 1 }
  }

  none
}

fn described_move(score: Score, beat: Int, frog: Int) -> Text {
  tune = compose(score)
  words.describe_move(score, tune, frog, tune[beat - 1].moves[frog])
}

test "a frog who keeps losing a pad that all would stand aside for gets its turn" {
  score = deadlocked_pond()
  for beat in [12, 16] { expect contests(score, beat).has("Fern takes G3 from Coral") }

  expect contests(score, 20).has("Coral takes G3 from Fern")
  expect first_turning(score) == 20 and longest_losing_run(compose(score)) == 2
}

test "in a pond of three, a frog who has lost twice running has the next turn" {
  score = pond_of(2, [("A3", 1), ("C3", 1), ("E3", 2)])
  expect first_turning(score) == 16 and longest_losing_run(compose(score)) == 2
  expect described_move(score, 16, 0) == "Back 1 to E3."
  expect described_move(score, 16, 1)
    == "Rests, as Sunny was on C3 and it was Fern’s turn to have E3."
}

test "in a pond of four, a frog can lose a third time if each rival has a run of 2" {
  var score = pond_of(1, [("D4", 3), ("D3", 1), ("E3", 2), ("B3", 6)])
  score.update_frog(Frog { ..score.frogs[0], jumps: [3, 6] })
  score.update_frog(Frog { ..score.frogs[1], jumps: [1, 2] })
  expect first_turning(score) == 49 and described_move(score, 49, 2) == "Back 2 to E3."
  expect contests(score, 57)
    == ["Fern takes E3 from Coral", "Fern takes E3 from Sunny", "Iris takes B3 from Sunny"]
  expect described_move(score, 57, 0) == "Back 6 to E3."
  tune = compose(score)
  expect longest_losing_run(tune[..56]) == 2 and longest_losing_run(tune) == 3
  expect tune[56].runs[0][1] == 3 and seats_in(score) == model(score)
}

// A number that changes with any note, its beat, its frog or its direction.
fn fingerprint(scores: [Score]) -> Int {
  var sum = 0
  for score in scores {
    for pond in compose(score) {
      for move in pond.moves {
        sound = if move.note() is some(pad) { 1 + pad + 29 * move.from } else { 0 }
        sum = (sum * 1009 + sound) % 1_000_000_007
      }
    }
  }

  sum
}

// These numbers were taken before a frog could join later.
test "ponds whose frogs all join on beat 1 sound as they always have" {
  expect fingerprint(Preset.all.map(preset => preset.score())) == 127573141
  expect fingerprint(List.filled_by(200, seed => crowd(seed))) == 511546032
  expect fingerprint(List.filled_by(20, seed => with_passing_stones(full_size(seed), seed)))
    == 479660838
}
