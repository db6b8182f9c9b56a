// The controls that move the playhead.
import icons { Icon }
import ./playhead
import ./studio

pub view Transport() {
  <div class="transport">
    <button class="primary play" on.click={playhead.toggle()}>
      if playhead.is_playing {
        <Icon name={icons.pause}/> "Pause"
      } else {
        <Icon name={icons.play}/> "Play"
      }
    </button>
    <button class="ghost icon" aria-label="Back to the start" on.click={playhead.rewind()}>
      <Icon name={icons.skip_back}/>
    </button>
    <button class="ghost icon" aria-label="Previous beat" on.click={playhead.step(-1)}>
      <Icon name={icons.chevron_left}/>
    </button>
    <button class="ghost icon" aria-label="Next beat" on.click={playhead.step(1)}>
      <Icon name={icons.chevron_right}/>
    </button>
    <span class="beat-count">"Beat {playhead.beat + 1} of {studio.score.beats}"</span>
  </div>
}
