.pulls {
  display: grid;
  /* The dial gives way if a wide font needs its room for a direction. */
  grid-template-columns: minmax(0, 7rem) 1fr;
  align-items: center;
  gap: 0.1rem 0.6rem;
  padding: 0.5rem 0.9rem;
  font-size: 0.8rem;
  font-variant-numeric: tabular-nums;
  line-height: 1.2;
}

h3 { white-space: nowrap }
.previewing { justify-self: end; color: var(--soft); font-weight: 700 }

/* Each reading has room for two lines, so that nothing shifts as a deck turns. */
dl { display: grid; grid-auto-rows: minmax(2.4em, auto); align-items: center; gap: 0.4rem; margin: 0 }
dt, dd { display: inline; margin: 0; font-size: inherit }
dt { margin-inline-end: 0.4em; color: var(--deck); font-weight: 700 }
.direction { white-space: nowrap }

.likeness { grid-column: 1 / -1; color: var(--soft); font-weight: 700; text-align: center }
.aim { grid-column: 1 / -1; font-size: 0.72rem; text-align: center }
.aim b { color: var(--deck) }
.alike { color: var(--green) }

.compass { --numeral-size: 9px; grid-column: 1; width: 100%; overflow: visible }
.rim { fill: none; stroke: var(--line) }
.still { fill: none; stroke: var(--deck); stroke-width: 2 }
.deck-pull.top :global(.shaft) { stroke-width: 2.5 }
.deck-pull.middle :global(.shaft) { stroke-width: 6.5; stroke-linecap: butt }
.deck-pull.bottom :global(.shaft) { stroke-width: 10.5; stroke-linecap: butt }
.deck-pull { filter: drop-shadow(0 0 0.5px var(--night)) drop-shadow(0 0 0.5px var(--night)) }

/* It's thin and hollow, so that a deck's arrow still shows once it has reached its aim. */
.aim-arrow { --deck: var(--chalk) }
.aim-arrow .still, .aim-arrow :global(.shaft) { stroke-width: 1.5; stroke-dasharray: 3 2.5; stroke-linecap: butt }
.aim-arrow :global(.head) { fill: none; stroke: var(--chalk) }

/* It takes the room of both chains here, with the arrows beside all the words. */
@media (width < 62rem) { /* Narrow */
  .pulls { grid-column: 1 / -1; grid-template-columns: min(28%, 9rem) 1fr auto; gap: 0 0.5rem; padding: 0.25rem 0.55rem; font-size: 0.72rem }
  .compass { grid-row: 1 / 5; height: 100%; min-height: 6rem; contain: size }
  dl { grid-auto-rows: auto; gap: 0 }
  dl, .likeness, .aim { grid-column: 2 / -1; text-align: start }
}

/* The longest direction needs the whole width here, so the arrows go above the words. */
@media (width < 20rem) { /* Large font */
  .pulls { grid-template-columns: 1fr auto }
  .compass { grid-area: 2 / 1 / auto / -1 }
  dl, .likeness, .aim { grid-column: 1 / -1 }
}

@media (forced-colors: active) {
  .aim-arrow { filter: drop-shadow(0 0 0.5px var(--night)) drop-shadow(0 0 0.5px var(--night)) drop-shadow(0 0 0.5px var(--night)) }
}
