// A button over each pad, which previews a stone there and drops or lifts it for the passage.
import widgets/list_keys
import ./pad { Pad, pad_count }
import ./preview { Preview, preview }
import ./selection
import ./studio
import ./words

// The pad that's under the pointer, has the focus, or was last tapped.
var considered: Pad? = none

pub live outlook: Preview? = @considered.map(pad => preview(studio.score, pad, selection.passage))

fn look_away(pad: Pad) {
  if @considered == pad { @considered = none }
}

pub view PadButtons() {
  // Tab stops at only one of the pads, and the arrows move among them.
  var tab_stop: Pad = 0

  // A finger can't hover, so its first tap on a pad only previews.
  var is_first_tap = false

  fn press_key(event: KeyEvent) {
    @is_first_tap = false
    move = list_keys.move_for(event.key, :row) else return
    pad = list_keys.item_after(move, @tab_stop, pad_count, :stop, _ => true) else return
    event.prevent_default()
    Window.focus("pad-{pad}")
  }

  <div class="pad-buttons" role="group" aria-label="Lily pads" on.keydown={press_key(event)}>
    for pad in 0..pad_count {
      <button
        id="pad-{pad}"
        class="plain"
        aria-label="Stone on {studio.score.scale.note_name(pad)}"
        aria-pressed={studio.score.stones.has_in(pad, selection.passage)}
        aria-describedby="caption"
        tabindex={if pad == @tab_stop { 0 } else { -1 }}
        on.pointerenter={if not event.touch { @considered = pad }}
        on.pointerleave={if not event.touch { look_away(pad) }}
        on.pointerdown={@is_first_tap = event.touch and @considered != pad}
        on.focus={
          @considered = pad
          @tab_stop = pad
        }
        on.blur={look_away(pad)}
        on.click={
          @considered = pad
          if not @is_first_tap { studio.toggle_stone(pad, selection.passage) }
          @is_first_tap = false
        }
      ></button>
    }
  </div>
}

pub view Caption() {
  <p id="caption" class="caption" class.previewing={@outlook is not none}>
    if @outlook is some(outlook) {
      {words.describe_preview(studio.score, outlook)}
    } else {
      <span class="mouse-only">
        "Hover over a pad to see what a stone there would change. Click to drop it."
      </span>
      <span class="touch-only">
        "Tap a pad to see what a stone there would change. Tap again to drop it."
      </span>
    }
  </p>
}
