.pond {
  background:
    radial-gradient(ellipse 30% 60% at 82% 0%, #f2f7e91c, transparent),
    radial-gradient(ellipse 75% 70% at 50% 53%, #11454b, #08242b);
}

.water { position: relative }
svg { display: block; width: 100%; overflow: visible; user-select: none }

.direction { fill: var(--mist); font: italic 14px var(--font-heading); opacity: 0.75 }

.arcs path { fill: none; stroke: var(--frog); stroke-linecap: round }
.planned { stroke-width: 1; opacity: 0.2 }
.played { stroke-width: 1.3; opacity: 0.42 }
.recent { stroke-width: 2.6 }

.pad { --leaf: #2f7d52 }
.pad.tonic { --leaf: #3f9a5c }
.pad text { fill: var(--moonlight); font-size: 11px; text-anchor: middle }
.pad :global(.leaf) { transition: fill 0.25s, stroke 0.25s, scale 0.25s }
.sunk :global(.leaf) { fill: #0c333b; stroke: #2b6870; scale: 0.78 }
.sunk text { fill: #86bcc2 }

/* A preview stands out, because the tune's own arcs step back. */
.arcs { transition: opacity 0.2s }
.previewing .arcs { opacity: 0.4 }
