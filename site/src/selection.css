.passage { display: flex; flex-wrap: wrap; gap: 4px 20px; align-items: center; justify-content: space-between; padding: 8px 16px; border-top: 1px solid var(--edge) }
.passage label { color: var(--mist); font-size: 0.85rem; font-weight: 400 }
.bound { flex: 1 1 260px; grid-template-columns: 6.8em minmax(0, 1fr); gap: 4px; align-items: center; white-space: nowrap }
.bound b { color: var(--moonlight); font-variant-numeric: tabular-nums }
.slider { width: 100%; height: 28px; min-height: 0; margin: 0 }

@media (width < 700px) {
  .passage { padding-inline: 10px }
  .bound { flex-basis: 100% }
}
