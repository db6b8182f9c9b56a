// The settings that the whole pond shares.
import ./beat { max_beats, min_beats }
import ./pond { max_sink_beats }
import ./scale { Scale }
import ./score { max_tempo, min_tempo }
import ./selection
import ./slider { Slider }
import ./studio

pub view Settings() {
  live stone_count = studio.score.stones.count_in(selection.passage)

  <section class="settings" aria-label="Pond settings">
    <Setting
      label="Pads sink for"
      reading={studio.score.sink_beats.with_noun("beat", "beats")}
      min="1"
      max={max_sink_beats}
      amount={studio.score.sink_beats}
      on.slide={studio.change(score => score.sink_beats = value, gesture: :sink_beats)}
    />
    <Setting
      label="Tempo"
      reading="{studio.score.tempo} a minute"
      min={min_tempo}
      max={max_tempo}
      step="10"
      amount={studio.score.tempo}
      on.slide={studio.change(score => score.tempo = value, gesture: :tempo)}
    />
    <Setting
      label="Start over after"
      reading="{studio.score.beats} beats"
      min={min_beats}
      max={max_beats}
      step="4"
      amount={studio.score.beats}
      on.slide={studio.change(score => score.beats = value, gesture: :beats)}
    />
    <div class="pair">
      <select
        aria-label="Scale"
        value={studio.score.scale}
        on.change={studio.change(score => score.scale = value)}
      >
        for scale in Scale.all { <option value={scale.name}>{scale.label}</option> }
      </select>
      <button
        disabled={@stone_count == 0}
        on.click={studio.change(score => score.lift_stones(selection.passage))}
      >
        if @stone_count == 0 {
          "No stones"
        } else {
          "Lift {@stone_count.with_noun("stone", "stones")}"
        }
      </button>
    </div>
  </section>
}

view Setting(label: Str, reading: Str, amount: Int, on.slide: Int, ...input) {
  <label>
    <span class="reading">{label} <b>{reading}</b></span>
    <Slider
      class="slider"
      aria-label={label}
      aria-valuetext={reading}
      amount={amount}
      on.slide={on.slide(value)}
      on.change={studio.end_gesture()}
      ...
    />
  </label>
}
