.gauges { grid-area: gauges; display: grid; gap: 0.5rem; align-content: start }

/* This heads Deck pulls too. */
.gauges :global(h3) { font: 700 1.1rem var(--font-heading) }

.gauge {
  --tone: #ff9d85;
  display: grid;
  grid-template-columns: 1fr auto;
  align-items: center;
  padding: 0.5rem 0.9rem 0.35rem;
  transition: border-color 0.3s;
}

.closed { --tone: var(--green); border-color: rgb(var(--green-channels) / 0.667) }

.reading {
  display: flex;
  align-items: center;
  gap: 0.25rem;
  color: var(--tone);
  font-size: 0.9rem;
  font-weight: 700;
  font-variant-numeric: tabular-nums;
}

.chain, .detail { grid-column: 1 / -1 }
.chain { --numeral-size: 10px; width: 100%; max-height: max(50dvh - 15.3rem, 7.5rem); margin-block: 0.1rem; overflow: visible }
.detail { color: var(--soft); font-size: 0.8rem; text-align: center }

.home { fill: none; stroke: var(--chalk); stroke-width: 2 }
.closed .home { fill: rgb(var(--green-channels) / 0.333); stroke: var(--tone) }
.gap { stroke: var(--chalk); stroke-width: 1.5; stroke-dasharray: 2 5; stroke-linecap: round }
.leader { stroke: var(--deck); opacity: 0.6 }
.held { filter: drop-shadow(0 0 4px var(--chalk)) }

.weight {
  fill: var(--deck);
  stroke: var(--night);
  stroke-width: 3;
  paint-order: stroke;
  font: 700 13px var(--font-sans);
  text-anchor: middle;
  dominant-baseline: central;
}

@media (45rem <= height < 50rem) { /* Laptop */
  .chain { --numeral-size: 17px }
  .weight { font-size: 17px }
}

.pulls-switch { display: none; padding-inline: 0.5rem; line-height: 1; white-space: normal }
.pulls-switch[aria-pressed="true"] { background: var(--gold); color: var(--ink) }

@media (width < 62rem) or (height < 45rem) { /* Narrow or Short */
  .pulls-switch { display: inline-flex }
  .shows-pulls .gauge, .gauges:not(.shows-pulls) :global(.pulls) { display: none }
  .chain { max-height: max(50dvh - 9.5rem, 8rem) }
}

@media (width < 62rem) { /* Narrow */
  .gauges { grid-template-columns: repeat(2, minmax(0, 1fr)); gap: 0.4rem }
  .gauge { padding: 0.4rem 0.55rem }
  .gauges :global(h3) { font-size: 0.85rem }
  .reading { font-size: 0.72rem }
  .chain { --numeral-size: 17px; max-height: 16dvh; min-height: 6.5rem; margin-block: 0.1rem }
  .detail, .short .weight, .short .leader { display: none }
  .weight { font-size: 17px }
  .chain :global(.shaft) { stroke-width: 4.5 }
}

@media (width < 36rem) { /* Phone */
  .gauges { align-content: stretch }
  .gauge { grid-template-rows: auto 1fr; padding-block: 0.25rem }
  .chain { height: 100%; max-height: none; min-height: 0; margin: 0; contain: size }
}

@media (width < 24rem) { /* Small phone */
  .pulls-switch { width: min-content; padding-block: 0 }
}

@media (width < 384px) { /* Small words */
  .pulls-switch { font-size: 0.75rem }
}

/* A reading goes below its title, and the panels stay side by side for as long as it fits there. */
@media (width < 20rem) { /* Large font */
  .gauges { grid-template-columns: repeat(auto-fit, minmax(6.5rem, 1fr)) }
  .gauge { grid-template: auto auto minmax(6rem, 1fr) / minmax(0, 1fr); padding-inline: 0.45rem }
}

@media (forced-colors: active) {
  .closed { --tone: var(--chalk) }
  .leader { opacity: 1 }
}
