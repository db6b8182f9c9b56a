.band { display: grid; gap: 10px; align-content: start; outline: none }

.frog-row {
  display: grid;
  grid-template: "who fields dismiss" auto "who news news" auto / 56px minmax(0, 1fr) auto;
  gap: 8px 12px;
  padding: 10px 8px 10px 14px;
  border: 1px solid var(--edge);
  border-radius: 14px;
  background: linear-gradient(90deg, color-mix(in oklab, var(--frog) 12%, var(--panel)), var(--panel) 140px);
}

header { grid-area: who; display: block; align-self: center; text-align: center }
header svg { display: block; width: 48px; margin-inline: auto }
h2 { margin: 2px 0 0; font-family: var(--font-heading); color: var(--frog); font-size: 1.1rem; font-weight: 500 }

.fields { grid-area: fields; display: flex; flex-wrap: wrap; gap: 8px }
.fields label { flex: 1 1 auto }
.fields .jumps { flex: 20 1 150px }
.jumps input { width: 100%; color: var(--frog); font-size: 1rem; font-weight: 600; word-spacing: 0.3em }
.dismiss { grid-area: dismiss; align-self: start }

.news { grid-area: news; display: flex; flex-wrap: wrap; gap: 4px 10px; align-items: center; min-height: 22px; font-size: 0.82rem }
.news p { margin: 0 }
.round { min-width: 4.6em; color: var(--mist); font-variant-numeric: tabular-nums }
.lengths { display: flex; flex-wrap: wrap; gap: 3px; margin: 0; padding: 0; list-style: none }
.lengths li { min-width: 24px; margin: 0; padding: 1px 3px; border-radius: 6px; background: var(--muted); text-align: center }
.lengths [aria-current="true"] { background: var(--frog); color: var(--night); font-weight: 700 }
.mistake { color: #ffb4a8 }

/* The sentence changes on every beat, so its room mustn't depend on its length. */
.story { flex: 1 1 29em; line-height: 1.3 }

.invite { height: 44px; border: 1px dashed color-mix(in oklab, var(--frog) 45%, transparent); border-radius: 14px; color: var(--frog) }

@media (width < 700px) {
  .frog-row { grid-template: "who dismiss" "fields fields" "news news" / minmax(0, 1fr) auto; padding-inline: 12px }
  header { display: flex; gap: 8px; align-items: center; justify-content: start }
  header svg { width: 36px; margin: 0 }
  .fields .jumps { flex-basis: 100% }
  .story { min-height: 2.6em }
}
