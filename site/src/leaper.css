.body { transform-origin: 0 -14px }

/* When the tune or the passage starts over, the frogs fade away and are back where it begins. */
.leaving { opacity: calc(1 - var(--flight)) }

.ripple { fill: none; stroke: var(--frog); stroke-width: 1.2; opacity: 0 }

@media (prefers-reduced-motion: no-preference) {
  .backflip .body { rotate: calc(var(--flight) * -1turn) }
  .ripple { animation: ripple 0.5s ease-out }
}

@keyframes ripple {
  from { opacity: 0.9 }
  to { scale: 3 }
}
