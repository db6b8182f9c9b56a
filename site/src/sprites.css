.skin { fill: var(--frog) }
.limb { fill: color-mix(in oklab, var(--frog), #06161a 22%) }
.belly { fill: color-mix(in oklab, var(--frog), white 62%) }
.eye { fill: white }
.pupil { fill: #06161a; translate: -1.4px 0 }
.toes, .smile { fill: none; stroke-linecap: round }
.toes { stroke: color-mix(in oklab, var(--frog), #06161a 22%); stroke-width: 3 }
.smile { stroke: #06161a; stroke-width: 1.4 }

.leaf { fill: var(--leaf); stroke: #7fd69a88 }
.rock { fill: #78858c; stroke: #78858c; stroke-width: 4; stroke-linejoin: round }
.shine { fill: #a9b5ba }
.stone-outline { fill: #a9b5ba22; stroke: #c5d0d4b0; stroke-width: 1.3; stroke-dasharray: 3 2.5; stroke-linejoin: round }
.lotus path { fill: var(--frog); stroke: #08242b; stroke-width: 0.7 }
.snore { fill: none; stroke: var(--moonlight); stroke-width: 1.3; stroke-linejoin: round }
