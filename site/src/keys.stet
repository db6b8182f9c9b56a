// The page's keyboard shortcuts.
import widgets/shortcuts { Command }
import ./help
import ./playhead
import ./studio

type Action = play | next | previous | rewind | undo | redo | help

const commands: List<Command<Action>> = [
  Command { id: :play, label: "Play or pause", keys: "space" },
  Command { id: :next, label: "Next beat", keys: "." },
  Command { id: :previous, label: "Previous beat", keys: "," },
  Command { id: :rewind, label: "Back to the start", keys: "0" },
  Command { id: :undo, label: "Undo", keys: "mod+z" },
  Command { id: :redo, label: "Redo", keys: "mod+shift+z" },
  Command { id: :help, label: "How it works", keys: "?" },
]

var listener = shortcuts.Listener()

// This hears every key in the page, and leaves a text field those that edit text.
pub fn press(event: KeyEvent) {
  if is_menu_open() { return }
  if @listener.press(event, commands) is some(id) { run(id, event) }
}

// A text field calls this to give the page a key that it would otherwise keep.
pub fn pass_on(event: KeyEvent) {
  if is_menu_open() { return }
  pressed = shortcuts.keys_of(event)
  if commands.first_where(it => it.keys == pressed) is some(command) { run(command.id, event) }
}

// An open menu needs Space for itself.
fn is_menu_open() -> Bool { not Window.find("[role=menu]", "id").is_empty() }

fn run(id: Action, event: KeyEvent) {
  match id {
    :play => if not event.repeat { playhead.toggle() }
    :next => playhead.step(1)
    :previous => playhead.step(-1)
    :rewind => playhead.rewind()
    :undo => studio.undo()
    :redo => studio.redo()
    :help => help.open()
  }
}

pub view KeyList() {
  <shortcuts.Sheet commands={commands}/>
}
