// The keyboard shortcuts, and the dialog that explains the page.
import icons { Icon }
import widgets/dialog
import widgets/shortcuts { Command }
import ./playhead
import ./studio

type Action = play | next | previous | rewind | undo | redo | help

const commands: List<Command<Action>> = [
  Command { id: :play, label: "Play or pause", keys: "space" },
  Command { id: :next, label: "Next beat", keys: "." },
  Command { id: :previous, label: "Previous beat", keys: "," },
  Command { id: :rewind, label: "Back to the start", keys: "0" },
  Command { id: :undo, label: "Undo", keys: "mod+z" },
  Command { id: :redo, label: "Redo", keys: "mod+shift+z" },
  Command { id: :help, label: "How it works", keys: "?" },
]

var listener = shortcuts.Listener()
var is_open = false

pub fn press_key(event: KeyEvent) {
  // An open menu needs Space for itself.
  if not Window.find("[role=menu]", "id").is_empty() { return }
  command = @listener.press(event, commands) else return
  match command {
    :play => if not event.repeat { playhead.toggle() }
    :next => playhead.step(1)
    :previous => playhead.step(-1)
    :rewind => playhead.rewind()
    :undo => studio.undo()
    :redo => studio.redo()
    :help => @is_open = true
  }
}

pub view Help() {
  <button
    class="ghost icon"
    aria-label="How it works"
    data-tip="How it works"
    on.click={@is_open = true}
  >
    <Icon name={icons.circle_question_mark}/>
  </button>
  if @is_open {
    <dialog.Dialog class="help" aria-label="How the pond works" on.close={@is_open = false}>
      // A dialog scrolls to its focus, which would otherwise be the button at its end.
      <h2 tabindex="-1" autofocus>"How the pond works"</h2>
      <ol>
        <li>
          <b>"Backward first. "</b>
          "A frog takes the next jump from its list. It goes backward if that pad exists and is free, or else forward, or else it rests. A 0 in the list is a pause."
        </li>
        <li>
          <b>"Pads sink. "</b>
          "Each landing plays a note and sinks the pad, which counts down the beats until it’s back. A pad isn’t free while it’s sunk, or has a stone or a frog on it."
        </li>
        <li>
          <b>"Jumps grow. "</b>
          "A round is one trip through the list, and each round can make every jump longer."
        </li>
        <li>
          <b>"Frogs take turns. "</b>
          "When several want one pad, a frog stands aside if it beat any of the others when those two last competed. If they would all have to, the pad goes to the one whose longest run of wins over any of the others is shortest. A queue settles any tie. It starts in the order of the rows, and a frog who beats another goes to the back. So no frog loses to the same frog more than three times running. When the tune starts over, so do the turns."
        </li>
        <li>
          <b>"Frogs can come in later. "</b>
          "Until the beat that it “Joins on”, a frog isn’t in the pond, and the others play as they would without it. Then it lands at home, and its jumps count from there. If its home is sunk or has a frog on it, it waits until that’s free. If another frog wants the pad just then, it’s the joining frog’s turn."
        </li>
        <li>
          <b>"Stones come and go. "</b>
          "Choose a passage with “From beat” and “To beat”, and a click on a pad drops or lifts a stone for just those beats. Every note before them stays as it was. A stone waits for a frog to leave its pad, and still goes on time. “Repeat passage” makes Play go round the passage, and “Whole tune” resets it."
        </li>
      </ol>
      <p>
        "Nothing in a tune is random, so one stone can change all that follows it. The idea comes from Recamán’s sequence, whose opening is among the ponds."
      </p>
      <shortcuts.Sheet commands={commands}/>
      <footer>
        <button class="primary" on.click={@is_open = false}>"Back to the pond"</button>
      </footer>
    </dialog.Dialog>
  }
}
