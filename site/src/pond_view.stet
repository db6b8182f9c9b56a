// The picture of the pond, on the beat that the playhead has reached.
import ./geometry { pad_center }
import ./ghost { Ghost }
import ./leaper { Leaper }
import ./pad { Pad, pad_count }
import ./passage { whole_tune }
import ./playhead
import ./scenery { Scenery }
import ./sprites { LeafSprite, LotusSprite, StoneOutline, StoneSprite }
import ./stones
import ./studio

const bright_beats = 8

pub view PondView() {
  <div class="pond" class.previewing={stones.outlook is not none}>
    // On a phone, these stand in for the picture's labels, which would lie on their sides.
    <span class="signpost back" aria-hidden="true">"↓ backward"</span>
    <span class="signpost ahead" aria-hidden="true">"forward ↑"</span>
    <div class="water">
      <svg viewBox="0 0 {geometry.width} {geometry.height}" aria-hidden="true">
        <Scenery/>
        <text class="direction" x="24" y="30">"← backward, over the top"</text>
        <text
          class="direction"
          x={geometry.width - 110.0}
          y={geometry.height - 14.0}
          text-anchor="end"
        >
          "forward, underneath →"
        </text>
        for at, frog in studio.score.frogs {
          <g class="arcs {frog.character.name}"><Arcs frog={at}/></g>
        }
        for pad in 0..pad_count { <LilyPad pad={pad}/> }
        for at, frog in studio.score.frogs {
          if playhead.pond.moves[at].is_in_pond() {
            <g class={frog.character.name}><Leaper frog={at}/></g>
          }
        }
        if stones.outlook is some(outlook) { <Ghost outlook={outlook}/> }
      </svg>
      <stones.PadButtons/>
    </div>
  </div>
}

// The whole tune shows faintly, and the playhead inks it in. The newest arcs are the brightest.
view Arcs(frog: Size) {
  <path class="planned" d={geometry.trail(studio.tune, frog)}/>
  <path class="played" d={geometry.trail(studio.tune[..playhead.beat + 1], frog)}/>
  for age in 0..min(bright_beats, playhead.beat) {
    <path
      class="recent"
      d={geometry.arc(studio.tune[playhead.beat - age].moves[frog])}
      stroke-opacity={1.0 - F64(age) / F64(bright_beats)}
    />
  }
  if playhead.flight > 0.0 and not playhead.is_starting_over {
    <path class="wake" d={geometry.arc(playhead.next_pond.moves[frog], playhead.flight)}/>
  }
}

view LilyPad(pad: Pad) {
  live depth = playhead.pond.depths[pad]
  live has_stone = playhead.pond.stones.has(pad)
  live ever_has_stone = studio.score.stones.has_in(pad, whole_tune)

  <g
    class="pad"
    class.sunk={@depth > 0}
    class.tonic={studio.score.scale.is_tonic(pad)}
    transform="translate({pad_center(pad).text()})"
  >
    <g class="upright">
      <LeafSprite/>
      if @has_stone {
        <StoneSprite/>
      } else {
        if @ever_has_stone { <StoneOutline/> }
        <text y="4.5">
          if @depth > 0 { "{@depth}" } else { {studio.score.scale.note_name(pad)} }
        </text>
      }
      if studio.score.resident(pad) is some(character) {
        <g class="home {character.name}"><LotusSprite/></g>
      }
    </g>
  </g>
}
