// A plain model of the rules and of what the rows say, for the real ones to be compared with. It
// calls none of their code, so that one slip can't change both.
import ../frog { Frog }
import ../score { Score }

// Who gets a pad. The first two are rules that the page once had, many of whose tunes it has kept.
pub type Turns = queue_alone | queue_in_deadlock | shortest_run_in_deadlock

// Where the model has a frog who hasn't joined.
pub const nowhere = -1

// Every frog's pad on every beat, and the most times running that any frog beat another.
pub data Playing { seats: List<List<Int>>, longest_run: Int }

pub fn model(score: Score, turns: Turns = :shortest_run_in_deadlock) -> List<List<Int>> {
  play_model(score, turns).seats
}

// A plain version of the rules, which keeps the beat of each pad's latest landing. The lowest pad
// that anyone wants is settled first, since a frog who's refused one can only want a higher one.
pub fn play_model(score: Score, turns: Turns) -> Playing {
  lengths = score.frogs.map(frog => model_lengths(frog, score.beats))
  var seats = score.frogs.map(frog => if frog.joins_on == 1 { Int(frog.home) } else { nowhere })
  var landed = Map.of(seats.filter(pad => pad != nowhere), pad => (pad, 0))
  var queue = List.filled_by(seats.size, frog => Int(frog))
  var wins = List<(Int, Int)>(), longest_run = 0
  var history: List<List<Int>> = [seats]
  for beat in 1..score.beats {
    var wishes = List<List<Int>>()
    for frog, seat in seats {
      var places = List<Int>()
      if history.find_where(past => past[frog] != nowhere) is some(joined) {
        places = [seat - lengths[frog][beat - joined], seat + lengths[frog][beat - joined]]
      } else if beat + 1 >= score.frogs[frog].joins_on {
        places = [score.frogs[frog].home]
      }

      wishes.push(places.filter(pad => {
        is_sunk = landed.get(pad) is some(when) and beat < when + score.sink_beats
        0 <= pad <= 28 and not (is_sunk or score.stones.has(pad, beat) or seats.has(pad))
      }))
    }

    var winners = Set<Int>()
    while wishes.filter_map(pads => pads.first()).min() is some(pad) {
      rivals = queue.filter(frog => wishes[frog].first() == pad)
      winner =
        rivals.first_where(frog => seats[frog] == nowhere) else model_winner(rivals, wins, turns)
      seats[winner] = pad
      landed[pad] = beat
      wishes[winner].clear()
      for loser in rivals.filter(frog => frog != winner) {
        _ = wishes[loser].remove(0)
        winners.add(winner)
        wins.push((winner, loser))
        longest_run = max(longest_run, model_run(wins, winner, loser))
      }
    }

    queue = queue.filter(frog => not winners.has(frog))
      + queue.reversed().filter(frog => winners.has(frog))
    history.push(seats)
  }

  Playing { seats: history, longest_run }
}

// Writes out a frog's jumps beat by beat, by counting and not by arithmetic.
pub fn model_lengths(frog: Frog, beats: Int) -> List<Int> {
  var lengths: List<Int> = [0], round = 0
  while lengths.size < beats {
    for jump in frog.jumps {
      for _ in 1..frog.pace { lengths.push(0) }
      lengths.push(if jump == 0 { 0 } else { jump + round * frog.growth })
    }

    round += 1
    if frog.rounds is some(rounds) and round == rounds { round = 0 }
  }

  lengths
}

// The rivals are in the queue's order. `wins` has every winner and loser so far, oldest first.
fn model_winner(rivals: [Int], wins: [(Int, Int)], turns: Turns) -> Int {
  if turns is :queue_alone { return rivals[0] }
  left = rivals.filter(frog => rivals.all(other => model_run(wins, frog, other) == 0))
  if left.first() is some(frog) { return frog }
  if turns is :queue_in_deadlock { return rivals[0] }
  var limit = 1
  loop {
    for frog in rivals {
      if rivals.all(other => model_run(wins, frog, other) <= limit) { return frog }
    }

    limit += 1
  }
}

fn model_run(wins: [(Int, Int)], frog: Int, other: Int) -> Int {
  since = wins.find_last_where(win => win == (other, frog)) else 0
  wins[since..].count(win => win == (frog, other))
}

pub fn model_story(score: Score, seats: [List<Int>], beat: Int, frog: Int, lengths: [Int]) -> Text {
  Frog { home, joins_on, .. } = score.frogs[frog]
  to = seats[beat][frog]
  note = score.scale.note_name(if to == nowhere { home } else { to })
  joined = seats.count(pads => pads[frog] == nowhere)
  if beat + 1 < joins_on {
    if joins_on > score.beats {
      return "Never joins, as the tune ends before beat {joins_on}."
    }

    if joined == score.beats {
      return "Never joins, as {note} isn’t free from beat {joins_on} on."
    }

    if joined + 1 == joins_on { return "Joins on beat {joins_on}." }
    return "Joins on beat {joined + 1}, as {note} isn’t free on beat {joins_on}."
  }

  if to == nowhere {
    return "Waits to join, as {model_reason(score, seats, beat, home)}."
  }

  if beat == joined { return "Starts on {note}." }
  length = lengths[beat - joined]
  if length == 0 { return "Waits on {note}." }
  from = seats[beat - 1][frog]
  if to < from { return "Back {from - to} to {note}." }
  behind = model_reason(score, seats, beat, from - length)
  if to > from { return "Forward {to - from} to {note}, as {behind}." }
  if length > max(from, 28 - from) {
    return "Rests, as a jump of {length} would leave the pond either way."
  }

  "Rests, as {behind} and {model_reason(score, seats, beat, from + length)}."
}

// Why a frog didn't get to a place, judged only by where the frogs were on this beat and before.
fn model_reason(score: Score, seats: [List<Int>], beat: Int, place: Int) -> Text {
  if place < 0 { return "there’s no pad that far back" }
  if place > 28 { return "there’s no pad that far forward" }
  note = score.scale.note_name(place)
  if seats[beat - 1].find(place) is some(sitter) {
    return "{score.frogs[sitter].character.label} was on {note}"
  }

  if score.stones.has(place, beat) { return "{note} has a stone" }
  if seats[beat].find(place) is some(taker) {
    return "it was {score.frogs[taker].character.label}’s turn to have {note}"
  }

  "{note} is sunk"
}
