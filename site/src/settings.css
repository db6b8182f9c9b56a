.settings { display: grid; gap: 8px; padding: 12px 16px 14px; border: 1px solid var(--edge); border-radius: 14px; background: var(--panel) }
.reading { display: flex; justify-content: space-between }
.reading b { color: var(--moonlight); font-variant-numeric: tabular-nums }
.slider { width: 100%; height: 20px; min-height: 0; margin: 0 }
.pair { display: grid; grid-template-columns: 1fr 1fr; gap: 8px; margin-top: 2px }
