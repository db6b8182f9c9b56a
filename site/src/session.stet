// What the page remembers until it's reloaded: any shared pond that's shown, the last surprise, and
// the steps to undo. The player's own pond is kept in the browser. So each method is given it, and
// those that may replace it return what it's to be.
import extra/undo
import ./earlier { is_worth_keeping }
import ./frog { Character }
import ./presets { Preset }
import ./score { Score }

const max_steps = 200

// What Undo and Redo move between: the player's own pond, and any shared one that's shown instead.
data Version { own: Score, visited: Score? }

// A field that's typed in or a slider that's dragged, all of which is undone as one step.
pub type Gesture = jumps(Character) | joins_on(Character) | sink_beats | tempo | beats

pub type Session {
  // A pond from a link isn't saved until it's changed, so just listening to one loses nothing.
  pub readonly visited: Score? = none,
  pub last_surprise: Score? = none,
  history: undo.History<Version>,
  gesture: Gesture? = none,
}
  claim @history.max_steps == max_steps
  // So the first change to a shared pond is never folded into an earlier step.
  claim @visited is none or @gesture is none

pub fn Session.new() -> Session {
  claim result.visited is none and not result.can_undo() and not result.can_redo()

  Session { history: undo.History<Version>.new(max_steps: max_steps) }
}

pub fn Session.can_undo(self) -> Bool { @history.can_undo() }

pub fn Session.can_redo(self) -> Bool { @history.can_redo() }

pub fn Session.shown(self, own: Score) -> Score { @visited else own }

pub fn Session.visit(edit self, own: Score, shared: Score) {
  claim @visited == shared and @shown(own) == shared

  @history.record(Version { own, visited: @visited })
  @gesture = none
  @visited = shared
}

// Whether a pond of the player's own making would be replaced, either by a change to a shared pond
// or by opening another. The last surprise gives way, so that a run of them pushes nothing out.
pub fn Session.displaces(self, own: Score, changed: Score, is_opening: Bool) -> Bool {
  is_at_risk = if @visited is some(shared) {
    changed != shared
  } else {
    is_opening and own != @last_surprise
  }

  is_at_risk and is_worth_keeping(own, changed)
}

pub fn Session.change(edit self, own: Score, changed: Score, gesture: Gesture?) -> Score {
  // A change is saved and shown. One that changes nothing doesn't even save a shared pond.
  claim if changed == (old @visited else own) {
    result == own and identical(self, old self)
  } else {
    result == changed and @visited is none and @shown(result) == changed
  }

  if changed == @shown(own) { return own }
  if gesture is none or gesture != @gesture { @history.record(Version { own, visited: @visited }) }
  @visited = none
  @gesture = gesture
  changed
}

pub fn Session.undo(edit self, own: Score) -> Score {
  // Stepping back from a shared pond only takes back the visit.
  claim if old @visited is not none or not old @can_undo() { result == own }
  claim if old @can_undo() { @can_redo() } else { @visited == old @visited }

  var earlier = Version { own, visited: @visited }
  @end_gesture()
  @history.undo(edit earlier)
  was_visiting = @visited is not none
  @visited = earlier.visited
  if was_visiting { own } else { earlier.own }
}

pub fn Session.redo(edit self, own: Score) -> Score {
  // Stepping forward to a shared pond only repeats the visit.
  claim if @visited is not none or not old @can_redo() { result == own }
  claim if old @can_redo() { @can_undo() } else { @visited == old @visited }

  var later = Version { own, visited: @visited }
  @end_gesture()
  @history.redo(edit later)
  @visited = later.visited
  if @visited is not none { own } else { later.own }
}

pub fn Session.end_gesture(edit self) {
  claim identical(self, Session { ..old self, gesture: none })

  @gesture = none
}

// Another tab has changed the player's own pond, and Undo mustn't wipe out its work. The only step
// that's left is the one from a shared pond back to it.
pub fn Session.forget_history(edit self, own: Score) {
  claim @visited == old @visited and @can_undo() == (@visited is not none) and not @can_redo()

  @history.clear()
  if @visited is not none { @history.record(Version { own, visited: none }) }
  @end_gesture()
}

// The rest of this file says what the steps add up to, whatever came before them.

// After a link, Undo shows what was there before and Redo shows the link again. Neither saves it.
pub proof fn a_visit_costs_nothing(tab: Tab, shared: Score) {
  claim tab.visit(shared).undo().holds(tab.own, tab.session.visited)
  claim tab.visit(shared).undo().redo().holds(tab.own, shared)
}

// After another tab's save, Undo can't wipe out that work, and it still leads off a shared pond.
pub proof fn another_tabs_work_is_kept_in_reach(tab: Tab, newer: Score) {
  claim tab.save_elsewhere(newer).undo().holds(newer, none)
}

// Undoing a change brings back the saved pond that it replaced, and any shared one that was shown.
// Only more of the gesture that's under way may be part of an earlier step.
pub proof fn a_change_can_be_undone(tab: Tab, changed: Score, gesture: Gesture?) {
  require changed != tab.session.shown(tab.own)
  require gesture is none or gesture != tab.session.gesture
  claim tab.change(changed, gesture).undo().holds(tab.own, tab.session.visited)
}

// A change to a shared pond, or opening another, is said to displace the saved one exactly when it
// would be lost. The last surprise is no loss, unless a shared pond is showing.
pub proof fn no_loss_goes_unnoticed(tab: Tab, changed: Score, gesture: Gesture?) {
  spec is_replaced = tab.own != tab.change(changed, gesture).own
  spec is_ready_made = any preset in Preset.all { tab.own == preset.score() }
  spec is_visiting = tab.session.visited is not none
  spec is_lost = is_replaced and not is_ready_made
  claim tab.session.displaces(tab.own, changed, false) == (is_lost and is_visiting)
  claim tab.session.displaces(tab.own, changed, true)
    == (is_lost and (is_visiting or tab.own != tab.session.last_surprise))
}

pub proof fn undo_and_redo_cancel(tab: Tab) {
  claim if tab.session.can_undo() { tab.undo().redo().holds(tab.own, tab.session.visited) }
  claim if tab.session.can_redo() { tab.redo().undo().holds(tab.own, tab.session.visited) }
}

// A session, together with the pond that's saved in the browser.
pub spec data Tab { session: Session, own: Score }

spec fn Tab.holds(self, own: Score, visited: Score?) -> Bool {
  @own == own and @session.visited == visited
}

spec fn Tab.visit(self, shared: Score) -> Tab {
  var tab = copy self
  tab.session.visit(@own, shared)
  tab
}

spec fn Tab.change(self, changed: Score, gesture: Gesture?) -> Tab {
  var tab = copy self
  tab.own = tab.session.change(@own, changed, gesture)
  tab
}

spec fn Tab.save_elsewhere(self, newer: Score) -> Tab {
  var tab = copy self
  tab.own = newer
  tab.session.forget_history(newer)
  tab
}

spec fn Tab.undo(self) -> Tab {
  var tab = copy self
  tab.own = tab.session.undo(@own)
  tab
}

spec fn Tab.redo(self) -> Tab {
  var tab = copy self
  tab.own = tab.session.redo(@own)
  tab
}
