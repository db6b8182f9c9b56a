// What the page remembers until it's reloaded: any unsaved pond that's shown, the last surprise,
// and the steps to undo. The player's own pond is kept in the browser. So each method is given it,
// and those that may replace it return what it's to be.
import extra/undo
import ./earlier { is_worth_keeping }
import ./frog { Character }
import ./presets { Preset }
import ./score { Score }

const max_steps = 200

// What Undo and Redo move between: the player's own pond, and any unsaved one that's shown.
data Version { own: Score, unsaved: Score? }

// A field that's typed in or a slider that's dragged, all of which is undone as one step.
pub type Gesture = jumps(Character) | joins_on(Character) | sink_beats | tempo | beats

// Why the pond that's showing gives way: the player has changed it, or is opening another.
pub type Cause = change(Gesture?) | opening

pub fn Cause.gesture(self) -> Gesture? {
  match self {
    :change(gesture) => gesture
    :opening => none
  }
}

pub type Session {
  // A pond that's shown in place of the player's own, and isn't saved until it's changed. Either it
  // came from a link, or it would have replaced theirs when there was no room to keep that.
  pub readonly unsaved: Score? = none,
  pub last_surprise: Score? = none,
  history: undo.History<Version>,
  gesture: Gesture? = none,
}
  claim @history.max_steps == max_steps
  // So the first change to an unsaved pond is never folded into an earlier step.
  claim @unsaved is none or @gesture is none

pub fn Session.new() -> Session {
  claim result.unsaved is none and not result.can_undo() and not result.can_redo()

  Session { history: undo.History<Version>.new(max_steps: max_steps) }
}

pub fn Session.can_undo(self) -> Bool { @history.can_undo() }

pub fn Session.can_redo(self) -> Bool { @history.can_redo() }

pub fn Session.shown(self, own: Score) -> Score { @unsaved else own }

pub fn Session.show_unsaved(edit self, own: Score, pond: Score) {
  claim @unsaved == pond and @shown(own) == pond

  @history.record(Version { own, unsaved: @unsaved })
  @gesture = none
  @unsaved = pond
}

// Whether a pond of the player's own making would be replaced, either by a change to an unsaved
// pond or by opening another. The last surprise gives way, so that a run of them pushes nothing
// out.
pub fn Session.displaces(self, own: Score, changed: Score, cause: Cause) -> Bool {
  is_at_risk = if @unsaved is some(pond) {
    changed != pond
  } else {
    cause is :opening and own != @last_surprise
  }

  is_at_risk and is_worth_keeping(own, changed)
}

pub fn Session.change(edit self, own: Score, changed: Score, gesture: Gesture?) -> Score {
  // A change is saved and shown. One that changes nothing doesn't even save an unsaved pond.
  claim if changed == (old @unsaved else own) {
    result == own and identical(self, old self)
  } else {
    result == changed and @unsaved is none and @shown(result) == changed
  }

  if changed == @shown(own) { return own }
  if gesture is none or gesture != @gesture { @history.record(Version { own, unsaved: @unsaved }) }
  @unsaved = none
  @gesture = gesture
  changed
}

pub fn Session.undo(edit self, own: Score) -> Score {
  // Stepping back from an unsaved pond only stops showing it.
  claim if old @unsaved is not none or not old @can_undo() { result == own }
  claim if old @can_undo() { @can_redo() } else { @unsaved == old @unsaved }

  var previous = Version { own, unsaved: @unsaved }
  @end_gesture()
  @history.undo(edit previous)
  was_unsaved = @unsaved is not none
  @unsaved = previous.unsaved
  if was_unsaved { own } else { previous.own }
}

pub fn Session.redo(edit self, own: Score) -> Score {
  // Stepping forward to an unsaved pond only shows it again.
  claim if @unsaved is not none or not old @can_redo() { result == own }
  claim if old @can_redo() { @can_undo() } else { @unsaved == old @unsaved }

  var next = Version { own, unsaved: @unsaved }
  @end_gesture()
  @history.redo(edit next)
  @unsaved = next.unsaved
  if @unsaved is not none { own } else { next.own }
}

pub fn Session.end_gesture(edit self) {
  claim identical(self, Session { ..old self, gesture: none })

  @gesture = none
}

// Another tab has changed the player's own pond, and Undo mustn't wipe out its work. The only step
// that's left is the one from an unsaved pond back to it.
pub fn Session.forget_history(edit self, own: Score) {
  claim @unsaved == old @unsaved and @can_undo() == (@unsaved is not none) and not @can_redo()

  @history.clear()
  if @unsaved is not none { @history.record(Version { own, unsaved: none }) }
  @end_gesture()
}

// The rest of this file says what the steps add up to, whatever came before them.

// Undo from an unsaved pond shows what was there before, and Redo shows it again. Neither saves it.
pub proof fn showing_a_pond_costs_nothing(tab: Tab, pond: Score) {
  claim tab.show_unsaved(pond).undo().holds(tab.own, tab.session.unsaved)
  claim tab.show_unsaved(pond).undo().redo().holds(tab.own, pond)
}

// After another tab's save, Undo can't wipe out that work, and it still leads off an unsaved pond.
pub proof fn another_tabs_work_is_kept_in_reach(tab: Tab, newer: Score) {
  claim tab.save_elsewhere(newer).undo().holds(newer, none)
}

// Undoing a change brings back the saved pond that it replaced, and any unsaved one that was shown.
// Only more of the gesture that's under way may be part of an earlier step.
pub proof fn a_change_can_be_undone(tab: Tab, changed: Score, gesture: Gesture?) {
  require changed != tab.session.shown(tab.own)
  require gesture is none or gesture != tab.session.gesture
  claim tab.change(changed, gesture).undo().holds(tab.own, tab.session.unsaved)
}

// A change to an unsaved pond, or opening another, is said to displace the saved one exactly when
// it would be lost. The last surprise is no loss, unless an unsaved pond is showing.
pub proof fn no_loss_goes_unnoticed(tab: Tab, changed: Score, gesture: Gesture?) {
  spec is_replaced = tab.own != tab.change(changed, gesture).own
  spec is_ready_made = any preset in Preset.all { tab.own == preset.score() }
  spec is_unsaved = tab.session.unsaved is not none
  spec is_lost = is_replaced and not is_ready_made
  claim tab.session.displaces(tab.own, changed, :change(gesture)) == (is_lost and is_unsaved)
  claim tab.session.displaces(tab.own, changed, :opening)
    == (is_lost and (is_unsaved or tab.own != tab.session.last_surprise))
}

pub proof fn undo_and_redo_cancel(tab: Tab) {
  claim if tab.session.can_undo() { tab.undo().redo().holds(tab.own, tab.session.unsaved) }
  claim if tab.session.can_redo() { tab.redo().undo().holds(tab.own, tab.session.unsaved) }
}

// A session, together with the pond that's saved in the browser.
pub spec data Tab { session: Session, own: Score }

spec fn Tab.holds(self, own: Score, unsaved: Score?) -> Bool {
  @own == own and @session.unsaved == unsaved
}

spec fn Tab.show_unsaved(self, pond: Score) -> Tab {
  var tab = copy self
  tab.session.show_unsaved(@own, pond)
  tab
}

spec fn Tab.change(self, changed: Score, gesture: Gesture?) -> Tab {
  var tab = copy self
  tab.own = tab.session.change(@own, changed, gesture)
  tab
}

spec fn Tab.save_elsewhere(self, newer: Score) -> Tab {
  var tab = copy self
  tab.own = newer
  tab.session.forget_history(newer)
  tab
}

spec fn Tab.undo(self) -> Tab {
  var tab = copy self
  tab.own = tab.session.undo(@own)
  tab
}

spec fn Tab.redo(self) -> Tab {
  var tab = copy self
  tab.own = tab.session.redo(@own)
  tab
}
