.shaft { fill: none; stroke: var(--deck); stroke-width: 3; stroke-linecap: round }
.head { fill: var(--deck) }
