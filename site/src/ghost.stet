// The preview in the picture: a ghostly stone, and the first jumps that it would change.
import ./geometry { pad_center }
import ./pond { Move }
import ./preview { Preview, changed_frogs }
import ./sprites { StoneSprite }
import ./studio

pub view Ghost(outlook: Preview) {
  if outlook.first_change is some(beat) {
    (now, then) = (studio.tune[beat], outlook.tune[beat])
    for frog in changed_frogs(now, then) {
      <g class={studio.score.frogs[frog].character.name}>
        <path class="lost" d={geometry.arc(now.moves[frog])}/>
        <path class="gained" d={geometry.arc(then.moves[frog])}/>
        <Ring move={then.moves[frog]}/>
      </g>
    }
  }
  <g transform="translate({pad_center(outlook.pad).text()})">
    <g class="upright">
      if studio.score.would_drop(outlook.pad, outlook.passage) {
        <g class="ghost-stone"><StoneSprite/></g>
      }
      <g class="flag">
        <rect x="-36" y="-68" width="72" height="22" rx="11"/>
        <text y="-52.5">{flag_text(outlook)}</text>
      </g>
    </g>
  </g>
}

fn flag_text(outlook: Preview) -> Text {
  if studio.score.resident(outlook.pad) is not none { return "home" }
  beat = outlook.first_change else return "no change"
  "beat {beat + 1}"
}

// Rings the pad where the frog would end up.
view Ring(move: Move) {
  <g transform="translate({pad_center(move.to).text()})">
    <g class="upright"><ellipse class="ring" rx="21" ry="15.5"/></g>
  </g>
}
