// The frogs' settings, with a row for each.
import icons { Icon }
import ./frog {
  Frog, Growth, Jumps, Pace, Rounds, Voice, jumps_text, max_growth, max_pace, max_rounds,
  parse_jumps,
}
import ./joins_on { JoinsOn }
import ./pad { Pad, pad_count }
import ./playhead
import ./sprites { FrogSprite }
import ./studio
import ./typing { Typing, draft_of }
import ./words

pub view Band() {
  <section class="band" aria-label="The frogs" tabindex="-1">
    // allow(old-index): only the list in "Joins on" waits, and it knows its frog by name.
    for at, frog in studio.score.frogs { <FrogRow at={at} frog={frog}/> }
    if studio.score.newcomer() is some(newcomer) {
      <button class="ghost invite {newcomer.character.name}" on.click={studio.add_frog()}>
        <Icon name={icons.plus}/>
        "Invite {newcomer.character.label} into the pond"
      </button>
    }
  </section>
}

view FrogRow(at: Size, frog: Frog) {
  live name = frog.character.label

  // What's being typed reaches the frog whenever it makes sense, and goes with the focus.
  var typing: Typing<Jumps>? = none
  live draft = draft_of(@typing, frog.jumps)
  live mistake = @draft.map(text => mistake_in(text)) else none

  fn type_jumps(text: Str) {
    // A mistake leaves the jumps as they are.
    jumps = parse_jumps(text) catch _ { copy studio.score.frogs[at].jumps }
    @typing = Typing { text, value: jumps }
    studio.update_frog(Frog { ..frog, jumps }, gesture: :jumps(frog.character))
  }

  <article class="frog-row {frog.character.name}" aria-label={@name}>
    <header>
      <svg viewBox="-24 -36 48 42" aria-hidden="true"><FrogSprite/></svg>
      <h2>{@name}</h2>
    </header>
    <div class="fields">
      <label class="jumps">
        "Jumps"
        <input
          aria-label="{@name}’s jumps"
          aria-invalid={@mistake is not none}
          aria-describedby="news-{frog.character.name}"
          autocomplete="off"
          maxlength="60"
          value={@draft else jumps_text(frog.jumps)}
          on.input={type_jumps(value)}
          on.blur={
            @typing = none
            studio.end_gesture()
          }
        />
      </label>
      <Habits frog={frog}/>
      <JoinsOn frog={frog}/>
    </div>
    <button
      class="ghost icon small dismiss"
      aria-label="Send {@name} away"
      disabled={studio.score.frogs.size == 1}
      on.click={studio.remove_frog(frog.character)}
    >
      <Icon name={icons.x}/>
    </button>
    <div class="news" id="news-{frog.character.name}">
      if @mistake is some(mistake) {
        <p class="mistake" role="alert">{mistake}</p>
      } else {
        <ThisRound frog={frog} age={playhead.pond.ages[at]}/>
        <p class="story">
          {words.describe_move(studio.score, studio.tune, at, playhead.pond.moves[at])}
        </p>
      }
    </div>
  </article>
}

fn mistake_in(text: Str) -> Text? {
  _ = parse_jumps(text) catch error { return words.describe_mistake(error) }
  none
}

view Habits(frog: Frog) {
  live name = frog.character.label

  <label>
    "Each round"
    <select
      aria-label="{@name}’s growth each round"
      value={frog.growth}
      on.change={studio.update_frog(Frog { ..frog, growth: value })}
    >
      <option value="0">"No growth"</option>
      for growth in 1..=max_growth { <option value={growth}>"Grow by {growth}"</option> }
    </select>
  </label>
  <label>
    "Shrink back"
    <select
      aria-label="When {@name}’s jumps shrink back"
      disabled={frog.growth == 0}
      value={frog.rounds}
      on.change={studio.update_frog(Frog { ..frog, rounds: value })}
    >
      <option value="">"Never"</option>
      for rounds in 2..=max_rounds { <option value={rounds}>"After {rounds}"</option> }
    </select>
  </label>
  <label>
    "Leaps every"
    <select
      aria-label="How often {@name} leaps"
      value={frog.pace}
      on.change={studio.update_frog(Frog { ..frog, pace: value })}
    >
      for pace in 1..=max_pace {
        <option value={pace}>{pace.with_noun("beat", "beats")}</option>
      }
    </select>
  </label>
  <label>
    "Home"
    <select
      aria-label="{@name}’s home"
      value={frog.home}
      on.change={studio.update_frog(Frog { ..frog, home: value })}
    >
      for pad in 0..pad_count {
        <option value={pad} disabled={pad != frog.home and not studio.score.is_vacant(pad)}>
          {studio.score.scale.note_name(pad)}
        </option>
      }
    </select>
  </label>
  <label>
    "Voice"
    <select
      aria-label="{@name}’s voice"
      value={frog.voice}
      on.change={studio.update_frog(Frog { ..frog, voice: value })}
    >
      for voice in Voice.all { <option value={voice.name}>{voice.label}</option> }
    </select>
  </label>
}

// The jumps as they've grown by now, with the latest one lit.
view ThisRound(frog: Frog, age: Size) {
  live progress = frog.progress(age)
  live round = @progress?.round else 0

  <span class="round">"Round {@round + 1}"</span>
  <ol class="lengths">
    for step in 0..frog.jumps.size {
      <li aria-current={@progress?.step == step}>{frog.grown_jump(step, @round)}</li>
    }
  </ol>
}
