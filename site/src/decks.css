.spoke { stroke: var(--deck); stroke-width: 1; opacity: 0.28; vector-effect: non-scaling-stroke }
.collar { fill: var(--brass) }
.floor { fill: var(--floor); fill-rule: evenodd; stroke: var(--deck); stroke-width: 1.5 }
.skirt { fill: color-mix(in oklab, var(--floor) 70%, #161a3c) }
.pad { fill: var(--deck); stroke: #fff8; stroke-width: 1 }
.numeral { fill: var(--ink); opacity: 0.7; font: 700 11.5px var(--font-heading); text-anchor: middle }

.hole { fill: #0a0f26 }
.planks, .tape { fill: none; stroke-width: 5 }
.planks { stroke: #20182b; stroke-width: 7.5; stroke-linecap: round }
.tape { stroke: #a08572; stroke-linecap: round }

.padlock path { fill: none; stroke: #eef2f8; stroke-width: 2.5 }
.padlock rect { fill: #eef2f8; stroke: var(--ink); stroke-width: 1.2 }
.padlock circle { fill: var(--ink) }

.held { opacity: 0.55 }

@media (prefers-reduced-motion: no-preference) {
  .landing { animation: land 0.35s ease-out }
}

@keyframes land {
  from { translate: 0 -22px; scale: 0.9 1.1 }
  55% { translate: 0 0; scale: 1.15 0.85 }
}
