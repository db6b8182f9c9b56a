// A slider that a finger can scroll past. The browser moves a slider as soon as a finger lands on
// it, so that first move is held back until the finger slides or lifts, and dropped if it scrolls.

pub view Slider(amount: Int, on.slide: Int, ...input) {
  var is_landing = false
  var held: Int? = none
  live position = @held else amount

  fn move_to(place: Int) {
    if @is_landing {
      @is_landing = false
      @held = place
    } else {
      @held = none
      on.slide(place)
    }
  }

  <input
    type="range"
    ...
    value={@position}
    on.pointerdown={@is_landing = event.touch}
    on.input={move_to(value)}
    on.pointerup={
      @is_landing = false
      if @held is some(place) { move_to(place) }
    }
    on.pointercancel={
      @is_landing = false
      @held = none
    }
  />
}
