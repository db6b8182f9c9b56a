@import "stet/look";

@palette { color: #8fe388 }

:root {
  --radius: 10px;
  --font-heading: "Iowan Old Style", "Palatino Linotype", Palatino, Georgia, serif;
  --night: #06161a;
  --panel: #0c2429;
  --edge: #1c3e44;
  --moonlight: #f2f7e9;
  --mist: #9dbdb9;
}

/* Everything that belongs to a frog takes its color from one of these. */
.fern { --frog: #8fe388 }
.coral { --frog: #ff9580 }
.sunny { --frog: #ffd866 }
.iris { --frog: #b8a5ff }

/* The pond is always at night, so the look's own surfaces are tinted to match. */
:root:has(.dark), .dark {
  --background: #06161a;
  --card: #0c2429;
  --popover: #102d33;
  --muted: #143439;
  --accent: #1a4046;
  --secondary: #143439;
  --border: #1c3e44;
  --input: #55817f;
  --muted-foreground: #9dbdb9;
}

main {
  display: grid;
  grid-template-columns: minmax(0, 1fr);
  gap: 14px;
  max-width: 1400px;
  margin-inline: auto;
  padding: 14px 24px 32px;
  background: none;
}

.masthead { display: flex; flex-wrap: wrap; gap: 8px 24px; align-items: center; justify-content: space-between }
hgroup h1 { font-size: 1.75rem; font-weight: 500; color: var(--moonlight) }
hgroup em { color: #8fe388 }
hgroup p { margin: 0; color: var(--mist) }

.stage { overflow: clip; border: 1px solid var(--edge); border-radius: 18px; background: var(--panel) }
.deck { display: flex; gap: 6px 20px; align-items: center; padding: 10px 16px }
.transport { display: flex; flex: none; gap: 2px; align-items: center }
.beat-count { min-width: 7.5em; margin-left: 8px; color: var(--mist); font-variant-numeric: tabular-nums }
.play { min-width: 6.6em; margin-right: 8px; border-radius: 99px; font-weight: 600 }

.workbench { display: grid; grid-template-columns: minmax(0, 1fr) 270px; gap: 14px; align-items: start }
.workbench label { gap: 3px; color: var(--mist); font-size: 0.78rem; font-weight: 400 }
.workbench select { color: var(--moonlight) }
.toolbar { display: flex; flex-wrap: wrap; gap: 4px; align-items: center }

/* This hides notice.stet's blank button, and the hint for its key, from screen readers too. */
.toast button:empty, .toast button:empty + kbd { display: none }

@media (width < 1000px) {
  .workbench { grid-template-columns: minmax(0, 1fr) }
}

@media (width < 700px) {
  main { gap: 10px; padding: 10px 10px 24px }
  .masthead { justify-content: center; gap: 6px }
  hgroup { text-align: center }
  hgroup h1 { font-size: 1.45rem }
  hgroup p { display: none }
  .toolbar { justify-content: center; gap: 2px }
  .toolbar button:not(.icon) svg { display: none }
  .deck { flex-direction: column-reverse; align-items: stretch; padding: 8px 10px }
  .transport { justify-content: center; gap: 0 }
  .transport .icon { width: 36px; min-width: 0 }
  .play { min-width: 5.8em; margin-right: 2px; padding-inline: 8px }
  .beat-count { min-width: 0; margin-left: 2px; font-size: 0.85rem }
}
