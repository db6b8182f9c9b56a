.timeline { position: relative; height: 96px; padding-inline: 20px; overflow: clip; border-top: 1px solid var(--edge); background: #081d22 }
.timeline:has(:focus-visible) { outline: 2px solid var(--ring); outline-offset: -2px }
svg { display: block; width: 100%; height: 100%; overflow: visible }
path, line { fill: none; stroke-linecap: round; stroke-linejoin: round; vector-effect: non-scaling-stroke }

.bar { stroke: var(--edge) }
.playhead { stroke: var(--moonlight); stroke-width: 1.5 }
.melody { stroke: var(--frog); stroke-opacity: 0.3 }
.notes { stroke: var(--frog); stroke-width: var(--dot, 6px); stroke-opacity: 0.5 }
.heard, .other { stroke-opacity: 1 }
.veil { fill: #1b3f46; fill-opacity: 0.82 }
.chosen { fill: #8fe38816; stroke: #8fe38899; vector-effect: non-scaling-stroke }
.stone-bar { fill: #a9b5ba }
.fork { stroke: var(--moonlight); stroke-width: 1.5; stroke-dasharray: 2 4 }

/* The thumb is as wide as the two margins, so that its middle is always over its beat. */
.slider { position: absolute; inset: 0; width: 100%; height: 100%; margin: 0; padding: 0; opacity: 0; appearance: none; cursor: ew-resize; touch-action: pan-y }
.slider::-webkit-slider-thumb { width: 40px; height: 96px; appearance: none }
.slider::-moz-range-thumb { width: 40px; height: 96px; border: 0 }

@media (width < 700px) {
  .timeline { --dot: 4px; height: 72px }
}
