// The passage that's being worked on, and its controls. It's no part of the score, so it isn't
// saved, shared or undone.
import icons { Icon }
import ./beat { Beat, Beats }
import ./passage { Passage, whole_tune }
import ./slider { Slider }
import ./studio

// The passage, and the length of the tune that it was chosen in. A task only runs after a change,
// and the passage mustn't outlast that length even for a moment.
var chosen: (Passage, Beats)? = none

pub var is_repeating = false

pub live passage = if @chosen is some((choice, beats)) and beats == studio.score.beats {
  choice
} else {
  whole_tune
}

pub live first = @passage.first
pub live last = @passage.last_in(studio.score.beats)

task follow_length {
  restart on studio.score.beats

  reset()
}

pub fn reset() { @chosen = none }

fn choose(from: Beat, to: Beat) {
  @chosen = (Passage(from, to, studio.score.beats), studio.score.beats)
}

pub view PassageControls() {
  <div class="passage" role="group" aria-label="Passage">
    <End label="From beat" beat={@first} on.slide={choose(value, max(value, @last))}/>
    <End label="To beat" beat={@last} on.slide={choose(min(value, @first), value)}/>
    // Space always plays, so this is a button, which Enter can press, and not a checkbox.
    <button class="small" aria-pressed={@is_repeating} on.click={@is_repeating = not @is_repeating}>
      <Icon name={icons.repeat}/>"Repeat passage"
    </button>
    <button class="small" on.click={reset()}>"Whole tune"</button>
  </div>
}

view End(label: Str, beat: Beat, on.slide: Beat) {
  <label class="bound">
    <span>"{label} " <b>"{beat + 1}"</b></span>
    <Slider
      class="slider"
      aria-label={label}
      min="1"
      max={studio.score.beats}
      amount={beat + 1}
      on.slide={on.slide(value - 1)}
    />
  </label>
}
