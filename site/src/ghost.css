.lost, .gained, .ring { fill: none; stroke-linecap: round }
.lost { stroke: var(--frog); stroke-width: 2.5; stroke-dasharray: 1 7 }
.gained, .ring { stroke: var(--moonlight); stroke-width: 2.5 }
.ghost-stone { opacity: 0.75 }
.flag rect { fill: var(--moonlight) }
.flag text { fill: var(--night); font-size: 12px; font-weight: 600; text-anchor: middle }

@media (width < 700px) {
  .flag { translate: 64px 57px }
}
