.crab { --skin: #ff8a65; --shade: #d9573a }
.squid { --skin: #d6a8ff; --shade: #a46fe0 }
.whale { --skin: #7cc8ff; --shade: #3f95dc }

.body, .shade, .eye { stroke: var(--ink); stroke-width: 1.5; stroke-linejoin: round }
.body { fill: var(--skin) }
.shade { fill: var(--shade) }
.belly { fill: #e6f6ff }
.eye { fill: white; stroke-width: 1 }
.pupil { fill: var(--ink) }
.limb, .spout { fill: none; stroke-linecap: round; stroke-linejoin: round }
.limb { stroke: var(--skin); stroke-width: 4 }
.spout { stroke: #e6f6ff; stroke-width: 2.5 }
text { fill: var(--ink); font: 800 21px var(--font-sans); text-anchor: middle }
