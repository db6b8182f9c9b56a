.passage { display: flex; flex-wrap: wrap; gap: 4px 20px; align-items: center; justify-content: space-between; padding: 8px 16px; border-top: 1px solid var(--edge) }
.bound { flex: 1 1 140px; gap: 0; color: var(--mist); font-size: 0.85rem; font-weight: 400 }
.bound b { color: var(--moonlight); font-variant-numeric: tabular-nums }
[aria-pressed="true"] { background: #8fe388; color: var(--night) }
.slider { width: 100%; height: 28px; min-height: 0; margin: 0 }

@media (width < 700px) {
  .passage { padding-inline: 10px }
  .bound { flex-basis: 100% }
}
