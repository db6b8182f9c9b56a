// The score that's being worked on. It's kept in the browser, and every change can be undone.
import storage
import extra/undo
import ./frog { Character, Frog }
import ./pond { Pad }
import ./presets { Preset }
import ./score { Score }
import ./tune { compose }

// What Undo and Redo move between: the player's own pond, and any shared one that's shown instead.
data Version { own: Score, visited: Score? = none }

var history = undo.History<Version>.new(max_steps: 200)

// Whether a slider is being dragged or a field typed in, all of which is undone as one step.
var is_in_gesture = false

live saved = storage.slot("score", Preset.duet.score(), on.outside_change: forget_history())

// A pond from a link isn't saved until it's changed, so just listening to one loses nothing.
var visited: Score? = none

live version = Version { own: @saved.value, visited: @visited }

pub live score = @visited else @saved.value
pub live tune = compose(@score)
pub live can_undo = @history.can_undo()
pub live can_redo = @history.can_redo()

pub fn change(make_change: fn(edit Score), is_gesture: Bool = false) {
  var changed = copy @score
  make_change(edit changed)
  if changed == @score { return }
  if not (is_gesture and @is_in_gesture) { @history.record(@version) }
  @is_in_gesture = is_gesture
  switch_to(Version { own: changed })
}

pub fn visit(other: Score) {
  @history.record(@version)
  @visited = other
  end_gesture()
}

fn switch_to(version: Version) {
  if version.own != @saved.value { @saved.set(version.own) }
  @visited = version.visited
}

pub fn end_gesture() { @is_in_gesture = false }

pub fn undo() {
  var earlier = copy @version
  if @history.undo(edit earlier) { switch_to(earlier) }
  end_gesture()
}

pub fn redo() {
  var later = copy @version
  if @history.redo(edit later) { switch_to(later) }
  end_gesture()
}

// Another tab has changed the score, and Undo mustn't wipe out its work.
fn forget_history() {
  @history.clear()
  end_gesture()
}

pub fn open(other: Score) { change(score => score = other) }

pub fn toggle_stone(pad: Pad) { change(score => score.toggle_stone(pad)) }

pub fn add_frog() { change(score => score.add_frog()) }

pub fn remove_frog(character: Character) { change(score => score.remove_frog(character)) }

pub fn update_frog(frog: Frog, is_gesture: Bool = false) {
  change(score => score.update_frog(frog), is_gesture: is_gesture)
}
