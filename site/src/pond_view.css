.pond {
  background:
    radial-gradient(ellipse 30% 60% at 82% 0%, #f2f7e91c, transparent),
    radial-gradient(ellipse 75% 70% at 50% 53%, #11454b, #08242b);
}

.water { position: relative }
svg { display: block; width: 100%; overflow: visible; user-select: none }

.direction { fill: var(--mist); font: italic 14px var(--font-heading); opacity: 0.75 }
.signpost { display: none; position: absolute; color: var(--mist); font: italic 14px var(--font-heading) }
.back { bottom: 12px; left: 14px }
.ahead { top: 12px; right: 14px }

.arcs path { fill: none; stroke: var(--frog); stroke-linecap: round }
.planned { stroke-width: 1; stroke-opacity: 0.3 }
.played { stroke-width: 1.3; stroke-opacity: 0.5 }
.recent, .wake { stroke-width: 2.6 }

.pad { --leaf: #2f7d52 }
.pad.tonic { --leaf: #3f9a5c }
.pad text { fill: var(--moonlight); font-size: 11px; text-anchor: middle }
.pad :global(.leaf) { transition: fill 0.25s, stroke 0.25s, scale 0.25s }
.sunk :global(.leaf) { fill: #0c333b; stroke: #2b6870; scale: 0.78 }
.home { translate: 0 21px }
.sunk text { fill: #86bcc2 }

/* A preview stands out, because the tune's own arcs step back. */
.arcs { transition: opacity 0.2s }
.previewing .arcs { opacity: 0.4 }

/* On a phone the pond stands on end, with the low notes at the bottom. The whole picture is turned
   and widened, and then each frog and pad is put back as it was. */
@media (width < 700px) {
  .pond { --length: clamp(480px, 100svh - 225px, 760px); position: relative; height: var(--length); overflow: clip }
  .water { position: absolute; top: 50%; left: 50%; width: var(--length); translate: -50% -50%; rotate: -90deg; scale: 1 2 }
  .pond :global(.upright) { rotate: 90deg; scale: 0.8 1.45 }
  .home { translate: -27px 6px }
  .pad text { font-size: 13px }
  .direction { display: none }
  .signpost { display: block }
}
