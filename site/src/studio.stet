// The score that's being worked on. It's kept in the browser, and every change can be undone.
import storage
import widgets/toasts
import ./earlier { Earlier }
import ./frog { Character, Frog }
import ./notice
import ./pad { Pad }
import ./passage { Passage }
import ./presets { Preset }
import ./score { Score }
import ./session { Cause, Gesture, Session }
import ./tune { compose }

var session = Session()

live saved = storage.slot("score", Preset.duet.score(), on.outside_change: forget_history())

live shelf =
  storage.slot("earlier", Earlier(), from_text: earlier.from_text, to_text: earlier.to_text)

pub live score = @session.shown(@saved.value)
pub live tune = compose(@score)
pub live earlier_ponds = @shelf.value.ponds
pub live is_unsaved = @session.unsaved is not none
pub live can_undo = @session.can_undo()
pub live can_redo = @session.can_redo()

pub fn change(make_change: fn(edit Score), gesture: Gesture? = none) {
  if @is_unsaved { catch_up() }
  var changed = copy @score
  make_change(edit changed)
  apply(changed, :change(gesture))
}

// opener.stet calls this, and then resets the passage and the playhead.
pub fn open(other: Score) {
  catch_up()
  apply(other, :opening)
}

pub fn open_surprise(given: Score) {
  open(given)

  // This has to come second, since `open` asks if the pond that it replaces is the last surprise.
  @session.last_surprise = given
}

// A tab that was frozen may have missed another's saves, which replacing the pond mustn't lose.
fn catch_up() {
  @saved.read_again()
  @shelf.read_again()
}

// Each of the three functions that save claims two things: that it saves what the session's rules
// gave, and when that can only be the pond that was saved already.
fn apply(changed: Score, cause: Cause) {
  claim before save(own) {
    any Session.change(_, _, _, _) returned kept { kept == own }
  }

  claim before save(own) { @session.unsaved is none or own == old @saved.value }

  // Another pond replaces one of the player's own making only once that has been kept.
  claim before save(_) {
    if (old @session).displaces(old @saved.value, changed, cause) {
      keep(old @saved.value) returned true
    }
  }

  replaced = copy @saved.value
  if @is_unsaved and changed != @score { notice.withdraw() }
  if @session.displaces(replaced, changed, cause) {
    // With no room for both, the new pond is only shown, as one from a link is.
    if not keep(replaced) { return show_unsaved(changed) }
    if @is_unsaved {
      notice.show("This pond is now yours. Your earlier one is under Ponds.")
    } else {
      toasts.show("Your earlier pond is under Ponds.")
    }
  }

  save(@session.change(replaced, changed, cause.gesture()))
}

pub fn show_unsaved(pond: Score) {
  notice.withdraw()
  @session.show_unsaved(@saved.value, pond)
}

pub fn undo() {
  claim before save(own) {
    any Session.undo(_, _) returned kept { kept == own }
  }

  claim before save(own) { (old @session).unsaved is none or own == old @saved.value }

  save(@session.undo(@saved.value))
  notice.withdraw()
}

pub fn redo() {
  claim before save(own) {
    any Session.redo(_, _) returned kept { kept == own }
  }

  claim before save(own) { @session.unsaved is none or own == old @saved.value }

  save(@session.redo(@saved.value))
  notice.withdraw()
}

pub fn end_gesture() { @session.end_gesture() }

fn forget_history() {
  notice.withdraw()
  @session.forget_history(@saved.value)
}

fn save(own: Score) {
  if own != @saved.value { @saved.set(own) }
}

// Returns false if the browser wouldn't store it, which the slot tells the player.
fn keep(own: Score) -> Bool {
  var list = copy @shelf.value
  list.keep(own)
  @shelf.set(list)
  not @shelf.has_failed
}

pub fn toggle_stone(pad: Pad, passage: Passage) {
  change(score => score.toggle_stone(pad, passage))
}

pub fn add_frog() { change(score => score.add_frog()) }

pub fn remove_frog(character: Character) { change(score => score.remove_frog(character)) }

pub fn update_frog(frog: Frog, gesture: Gesture? = none) {
  change(score => score.update_frog(frog), gesture: gesture)
}
