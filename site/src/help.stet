// The dialog that explains the page, and its button.
import icons { Icon }
import widgets/dialog

var is_open = false

pub fn open() { @is_open = true }

// The children come after the rules.
pub view Help(children: view()) {
  <button class="ghost icon" aria-label="How it works" data-tip="How it works" on.click={open()}>
    <Icon name={icons.circle_question_mark}/>
  </button>
  if @is_open {
    <dialog.Dialog class="help" aria-label="How the pond works" on.close={@is_open = false}>
      // A dialog scrolls to its focus, which would otherwise be the button at its end.
      <h2 tabindex="-1" autofocus>"How the pond works"</h2>
      <ol>
        <li>
          <b>"Backward first. "</b>
          "A frog takes the next jump from its list. It goes backward if that pad exists and is free, or else forward, or else it rests. A 0 in the list is a pause."
        </li>
        <li>
          <b>"Pads sink. "</b>
          "Each landing plays a note and sinks the pad, which counts down the beats until it’s back. A pad isn’t free while it’s sunk, or has a stone or a frog on it."
        </li>
        <li>
          <b>"Jumps grow. "</b>
          "A round is one trip through the list, and each round can make every jump longer."
        </li>
        <li>
          <b>"Frogs take turns. "</b>
          "When several want one pad, a frog stands aside if it beat any of the others when those two last competed. If they would all have to, the pad goes to the one whose longest run of wins over any of the others is shortest. A queue settles any tie. It starts in the order of the rows, and a frog who beats another goes to the back. So no frog loses to the same frog more than three times running. When the tune starts over, so do the turns."
        </li>
        <li>
          <b>"Frogs can come in later. "</b>
          "Until the beat that it “Joins on”, a frog isn’t in the pond, and the others play as they would without it. Then it lands at home, and its jumps count from there. If its home is sunk or has a frog on it, it waits until that’s free. If another frog wants the pad just then, it’s the joining frog’s turn."
        </li>
        <li>
          <b>"Stones come and go. "</b>
          "Choose a passage with “From beat” and “To beat”, and a click on a pad drops or lifts a stone for just those beats. Every note before them stays as it was. A stone waits for a frog to leave its pad, and still goes on time. “Repeat passage” makes Play go round the passage, and “Whole tune” resets it."
        </li>
      </ol>
      <p>
        "Nothing in a tune is random, so one stone can change all that follows it. The idea comes from Recamán’s sequence, whose opening is among the ponds."
      </p>
      children()
      <footer>
        <button class="primary" on.click={@is_open = false}>"Back to the pond"</button>
      </footer>
    </dialog.Dialog>
  }
}
