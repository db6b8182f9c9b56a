/* Each button is as wide as the space between two pads, of which the picture has thirty. */
.pad-buttons { position: absolute; inset: 30% calc(100% / 60) 26%; display: flex }
.pad-buttons button { flex: 1; min-width: 0; min-height: 0; height: 100%; padding: 0; border-radius: 99px; background: none; cursor: pointer; touch-action: manipulation }

.caption { flex: 1; margin: 0; color: var(--mist); line-height: 1.3; text-align: right }
.previewing { color: var(--moonlight) }

.touch-only { display: none }

@media (hover: none) {
  .mouse-only { display: none }
  .touch-only { display: inline }
}

@media (width < 700px) {
  .pad-buttons { inset-block: 0 }
  .caption { min-height: 2.6em; font-size: 0.85rem; text-align: center }
}
