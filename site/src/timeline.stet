// The whole tune from left to right, with the playhead on it. A clear slider lies over it.
import ./geometry
import ./pad { pad_count }
import ./passage { Passage, whole_tune }
import ./playhead
import ./preview { Preview }
import ./selection
import ./slider { Slider }
import ./stones
import ./studio

// The room above the highest pad and below the lowest.
const margin = 3
const top = 1 - pad_count - margin
const height = pad_count - 1 + 2 * margin

pub view Timeline() {
  live last_beat = studio.score.beats - 1

  <div class="timeline">
    <svg viewBox="0 {top} {@last_beat} {height}" preserveAspectRatio="none" aria-hidden="true">
      for beat in 0..@last_beat by 8 { <Upright beat={F64(beat)} class="bar"/> }
      for at, frog in studio.score.frogs {
        <g class={frog.character.name}>
          <path class="melody" d={geometry.melody(studio.tune, at)}/>
          <path class="notes" d={geometry.dots(studio.tune, at)}/>
          <path class="notes heard" d={geometry.dots(studio.tune[..playhead.beat + 1], at)}/>
        </g>
      }
      if stones.outlook is some(outlook) { <OtherFuture outlook={outlook}/> }
      if selection.passage != whole_tune {
        <Stretch class="chosen" passage={selection.passage} y={top} height={height}/>
      }
      <StoneBars/>
      <Upright beat={min(F64(playhead.beat) + playhead.phase, F64(@last_beat))} class="playhead"/>
    </svg>
    <Slider
      class="slider"
      aria-label="Beat"
      min="1"
      max={studio.score.beats}
      amount={playhead.beat + 1}
      on.slide={playhead.seek(value - 1)}
    />
  </div>
}

view Upright(beat: F64, ...line) {<line x1={beat} x2={beat} y1={top} y2={top + height} .../>}

// A box along a passage's beats, as far as the tune goes.
view Stretch(passage: Passage, ...rect) {
  <rect
    x={F64(passage.first) - 0.5}
    width={passage.last_in(studio.score.beats) - passage.first + 1}
    ...
  />
}

view StoneBars() {
  for pad in 0..pad_count {
    for stay in studio.score.stones.stays(pad) key stay.first {
      if stay.first < studio.score.beats {
        <Stretch class="stone-bar" passage={stay} y={F64(-pad) - 0.5} height="1"/>
      }
    }
  }
}

// From the first change onward, this veils the tune and shows the notes that would replace it.
view OtherFuture(outlook: Preview) {
  beat = outlook.first_change else return

  <rect class="veil" x={F64(beat) - 0.5} y={top} width={outlook.tune.size} height={height}/>
  <Upright beat={F64(beat)} class="fork"/>
  for at, frog in studio.score.frogs {
    <path
      class="notes other {frog.character.name}"
      d={geometry.dots(outlook.tune, at, first: beat)}
    />
  }
}
