.reeds path { fill: none; stroke-linecap: round }
.stem { stroke: #17503f; stroke-width: 2.5 }
.cattail { stroke: #4d4630; stroke-width: 7 }
.firefly { fill: #f4ffb0; stroke: #f4ffb026; stroke-width: 7; opacity: 0.5 }

@media (prefers-reduced-motion: no-preference) {
  .firefly { animation: drift 6s ease-in-out infinite alternate }
}

@keyframes drift {
  from { opacity: 0.05; translate: -10px 5px }
  50% { opacity: 0.85; translate: 2px -6px }
  to { opacity: 0.1; translate: 14px 2px }
}

@media (width < 700px) {
  .reeds, .firefly { display: none }
}
