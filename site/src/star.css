.award { color: #d5dbe8; font-style: normal; white-space: nowrap }
.award :global(svg) { display: inline; width: 1.2em; height: 1.2em; margin-inline-end: 0.2em; vertical-align: -0.22em }
.gold { color: var(--gold) }
.gold :global(svg) { fill: var(--gold) }
