.joins { flex: 1 1 4.5em; max-width: 6.5em }
label { position: relative }
input { width: 100%; min-width: 0; padding-inline-end: 26px; color: var(--moonlight) }
label :global(svg) { position: absolute; right: 7px; bottom: 7px; width: 17px; height: 17px; pointer-events: none }

.joins :global(.floating-panel) { min-width: 0 }
.joins :global([role="listbox"]) { min-width: max(var(--anchor-width), 5em); max-height: min(var(--available-height) - 12px, 20rem); overflow-y: auto }
.joins :global([aria-checked="true"]) { color: var(--frog); font-weight: 700 }
