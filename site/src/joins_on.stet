// The field for the beat that a frog joins on, which can be typed, stepped or picked from a list.
import browser
import icons { Icon }
import widgets/combobox
import ./beat { BeatNumber }
import ./frog { Frog }
import ./keys
import ./session { Gesture }
import ./studio
import ./typing { Typing, draft_of }

pub view JoinsOn(frog: Frog) {
  live name = frog.character.label
  live beats = List.filled_by(studio.score.beats, at => BeatNumber(at + 1))
  live list = combobox.choices(@beats, on.pick: pick(value))
  live option_id: HtmlName? = if @list.is_open {
    @list.option_id(min(frog.joins_on, @beats.size) - 1)
  } else {
    none
  }

  var typing: Typing<BeatNumber>? = none
  live draft = draft_of(@typing, frog.joins_on)

  task show_beat_in_list {
    run while @list.is_open
    restart on @option_id

    // The list can't scroll until it has been placed.
    _ = await Window.next_frame()
    if @option_id is some(id) { Window.scroll_into_view(id) }
  }

  fn set(beat: BeatNumber, gesture: Gesture?) {
    studio.update_frog(Frog { ..frog, joins_on: beat }, gesture: gesture)
  }

  fn type_beat(text: Str) {
    beat = beat_in(text) else frog.joins_on
    @typing = Typing { text, value: beat }
    set(beat, :joins_on(frog.character))
  }

  fn pick(beat: BeatNumber) {
    @typing = none
    set(beat, none)
  }

  fn step_to(number: Int) {
    @typing = none
    if beat_of(number) is some(beat) { set(beat, :joins_on(frog.character)) }
  }

  fn finish() {
    @typing = none
    @list.close()
  }

  // A new number replaces the old one, wherever the caret was.
  fn make_way(event: EventHandle) {
    if @draft is not none { return }
    if browser.event_of(event)?.target?.as<HTMLInputElement>() is some(field) { field.select() }
  }

  fn press(event: KeyEvent) {
    make_way(event.handle)
    match event.key {
      "ArrowUp" => step_to(min(frog.joins_on - 1, @beats.size))
      "ArrowDown" => step_to(frog.joins_on + 1)
      "Enter" | "Escape" => finish()
      // Undo and Redo are the page's, since the field's own would know only what was typed.
      "z" | "Z" if event.ctrl or event.meta => {
        finish()
        keys.pass_on(event)
      }
      else => return
    }

    event.prevent_default()
  }

  <div class="joins">
    <label>
      "Joins on"
      <input
        role="combobox"
        inputmode="numeric"
        autocomplete="off"
        aria-label="{@name} joins on"
        aria-invalid={@draft is some(text) and beat_in(text) is none}
        aria-describedby="news-{frog.character.name}"
        aria-expanded={@list.is_open}
        aria-controls={@list.id}
        aria-activedescendant={@option_id}
        value={@draft else "{frog.joins_on}"}
        on.beforeinput={make_way(event.handle)}
        on.input={type_beat(value)}
        on.keydown={press(event)}
        // Otherwise a click on the selected number would leave just a caret.
        on.mouseup={event.prevent_default()}
        on.click={
          @typing = none
          make_way(event.handle)
          if @list.is_open { @list.close() } else { @list.open() }
        }
        on.blur={
          finish()
          studio.end_gesture()
        }
      />
      <Icon name={icons.chevron_down}/>
    </label>
    <combobox.Listbox
      list={@list}
      checked={[frog.joins_on]}
      popup_label="Beats that {@name} can join on"
    >
      view row(beat) { "{beat}" }
    </combobox.Listbox>
  </div>
}

fn beat_in(text: Str) -> BeatNumber? { beat_of(try text.trim().parse_digits(10)) }

// This is none unless the tune has such a beat.
fn beat_of(number: Int) -> BeatNumber? {
  if number <= studio.score.beats { BeatNumber.of(number) } else { none }
}
