// One frog in the picture: sitting, splashing down, or in the air on its way to the next beat.
import ./geometry
import ./playhead
import ./sprites { FrogSprite }
import ./studio

// A frog sits for this share of a beat before it takes off.
const crouch = 0.2

pub view Leaper(frog: Size) {
  live last = playhead.pond.moves[frog]
  live next = studio.tune[playhead.next_beat].moves[frog]
  live flight = max(playhead.phase - crouch, 0.0) / (1.0 - crouch)
  live is_jumping = @flight > 0.0 and @next.from != @next.to
  live place = if @is_jumping {
    geometry.along(@next, @flight)
  } else {
    geometry.pad_center(@last.to)
  }

  if @last.lands() {
    <g transform="translate({geometry.pad_center(@last.to).text()})" key={playhead.beat}>
      <g class="upright"><ellipse class="ripple" rx="19" ry="13"/></g>
    </g>
  }
  if @is_jumping { <path class="wake" d={geometry.arc(@next, @flight)}/> }
  <g
    class="frog"
    class.backflip={@is_jumping and @next.choice is :backward}
    class.leaving={playhead.next_beat == 0}
    style.--flight={@flight}
    transform="translate({@place.text()})"
  >
    <g class="upright">
      <g class="body"><FrogSprite is_asleep={@last.choice is :rest(_, _) and not @is_jumping}/></g>
    </g>
  </g>
}
