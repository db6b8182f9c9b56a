.joins { flex: 1 1 4.5em; max-width: 6.5em }

/* The arrow shares the field's row of the label's grid, so it's centered at any height. */
input { grid-area: 2 / 1 / auto / -1; width: 100%; min-width: 0; padding-inline-end: 26px; color: var(--moonlight) }
label :global(svg) { grid-area: 2 / 1 / auto / -1; place-self: center end; margin-inline-end: 7px; width: 17px; height: 17px; pointer-events: none }

.joins :global(.floating-panel) { min-width: 0 }
.joins :global([role="listbox"]) { min-width: max(var(--anchor-width), 5em); max-height: min(var(--available-height) - 12px, 20rem); overflow-y: auto }
.joins :global([aria-checked="true"]) { color: var(--frog); font-weight: 700 }
