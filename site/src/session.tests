import ./score { Tempo }
import ./testing/samples { pond_at }

// With only three ponds, a link or a change often gives one that's already shown or saved.
type Few = Tempo where it <= 62
type Step = show_unsaved(Few) | change(Few, Gesture?) | let_go | undo | redo | save_elsewhere(Few)

data Ponds { saved: Tempo, shown: Tempo, is_unsaved: Bool = false }

test "any run of steps agrees with a plain list of what was saved and shown" (steps: List<Step>) {
  var session = Session(), own = pond_at(60)
  var line: List<Ponds> = [Ponds { saved: 60, shown: 60 }], at = 0, held: Gesture? = none
  for step in steps {
    now = copy line[at]
    match step {
      :show_unsaved(tempo) => {
        session.show_unsaved(own, pond_at(tempo))
        at += 1
        line = line[..at] + [Ponds { saved: now.saved, shown: tempo, is_unsaved: true }]
      }
      :change(tempo, gesture) => {
        own = session.change(own, pond_at(tempo), gesture)
        if tempo != now.shown {
          if gesture is none or gesture != held { at += 1 }
          line = line[..at] + [Ponds { saved: tempo, shown: tempo }]
          held = gesture
        }
      }
      :let_go => session.end_gesture()
      :undo => {
        own = session.undo(own)
        at = max(at - 1, 0)
      }
      :redo => {
        own = session.redo(own)
        at = min(at + 1, line.size - 1)
      }
      :save_elsewhere(tempo) => {
        own = pond_at(tempo)
        session.forget_history(own)
        line = [Ponds { saved: tempo, shown: tempo }]
        if now.is_unsaved { line.push(Ponds { ..now, saved: tempo }) }
        at = line.size - 1
      }
    }

    if step is not :change(_, _) { held = none }
    expect own.tempo == line[at].saved and session.shown(own).tempo == line[at].shown
    expect session.can_undo() == (at > 0) and session.can_redo() == (at < line.size - 1)
  }
}

test "more links than Undo can remember still leave one's own pond saved" {
  var session = Session(), own = pond_at(60)
  for tempo in 101..=350 { session.show_unsaved(own, pond_at(tempo)) }
  while session.can_undo() { own = session.undo(own) }
  expect own.tempo == 60 and session.shown(own).tempo == 150
  while session.can_redo() { own = session.redo(own) }
  expect own.tempo == 60 and session.shown(own).tempo == 350
}
