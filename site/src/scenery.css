.stars { stroke: #fff6dd; stroke-width: 2.5; stroke-linecap: round; opacity: 0.6 }
.ripples { fill: none; stroke: #8fc4ff; stroke-width: 1.5; stroke-linecap: round; opacity: 0.2 }
.moon { fill: #fff1c9; filter: drop-shadow(0 0 14px #fff1c988) }
.wash { fill: #8fc4ff14; stroke: #8fc4ff33; stroke-width: 2 }
.piles { stroke: #33222a; stroke-width: 15; stroke-linecap: round }
.jetty { fill: #7a5146 }
.jetty-edge { fill: #513537 }
.brass { fill: var(--brass) }
.shine, .mast { stroke: #ffe6a3; stroke-width: 3; stroke-linecap: round }
.pennant { fill: var(--top) }
.panel { fill: #fbeed3 }
.panel.striped { fill: #1f97a6 }
.valance { fill: #e3cfa9 }
.striped .valance { fill: #15717f }

.firework path { stroke: var(--deck); stroke-width: 4; stroke-linecap: round; stroke-dasharray: 22 200; opacity: 0 }
.firework:nth-of-type(2) { --delay: 0.5s }
.firework:nth-of-type(3) { --delay: 1.1s }
.firework:nth-of-type(4) { --delay: 0.8s }

@media (prefers-reduced-motion: no-preference) {
  .firework path { animation: burst 1.6s var(--delay, 0s) 4 ease-out }
}

@keyframes burst {
  from { stroke-dashoffset: 22; opacity: 1 }
  70% { opacity: 1 }
  to { stroke-dashoffset: -78; opacity: 0 }
}

@media (width < 36rem) { /* Phone */
  /* --flat-roof-top, in carousel.css, is worked out from this. */
  .roof { transform: translateY(122px) scaleY(0.36) }
  .moon { display: none }
  .firework { translate: 0 140px }
}

@media (forced-colors: active) {
  .shine { display: none }
}
