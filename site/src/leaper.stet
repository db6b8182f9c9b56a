// One frog in the picture: sitting, splashing down, or in the air on its way to the next beat.
import ./geometry
import ./playhead
import ./sprites { FrogSprite }

pub view Leaper(frog: Size) {
  live last = playhead.pond.moves[frog]
  live next = playhead.next_pond.moves[frog]
  live is_jumping =
    playhead.flight > 0.0 and not playhead.is_starting_over and @next.from != @next.to
  live place = if @is_jumping {
    geometry.along(@next, playhead.flight)
  } else {
    geometry.pad_center(@last.to)
  }

  if @last.lands() {
    <g transform="translate({geometry.pad_center(@last.to).text()})" key={playhead.beat}>
      <g class="upright"><ellipse class="ripple" rx="19" ry="13"/></g>
    </g>
  }
  <g
    class="frog"
    class.backflip={@is_jumping and @next.choice is :backward}
    class.leaving={playhead.is_starting_over}
    style.--flight={playhead.flight}
    transform="translate({@place.text()})"
  >
    <g class="upright">
      <g class="body"><FrogSprite is_asleep={@last.choice is :rest(_, _) and not @is_jumping}/></g>
    </g>
  </g>
}
