.help { width: min(38rem, 100vw - 2rem); max-width: none }
h2 { font-family: var(--font-heading); font-size: 1.5rem; font-weight: 500; outline: none }
ol { display: grid; gap: 8px; padding-left: 1.3em }
b { color: #8fe388 }
p { margin-bottom: 12px; color: var(--mist) }
