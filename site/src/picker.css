.picker { width: min(44rem, 100% - 1.5rem); max-width: none }
header { flex-wrap: nowrap }
header button { flex: none }
.tally { color: var(--soft); line-height: 1.2; text-align: end }
.tiles { display: grid; grid-template-columns: repeat(auto-fill, minmax(8.5rem, 1fr)); gap: 0.5rem }

.tile {
  position: relative;
  display: grid;
  align-content: start;
  justify-content: start;
  gap: 0.1rem;
  padding: 0.6rem 0.75rem;
  border: 2px solid transparent;
  border-radius: var(--radius);
  background: #ffffff12;
  font-size: 0.9rem;
  text-align: start;
}

.tile:hover { background: #ffffff24 }
.tile[aria-current] { border-color: var(--gold) }
.tile b { font: 700 1.6rem / 1.1 var(--font-heading) }
.tile :global(.award) { position: absolute; top: 0.9rem; right: 0.6rem; font-size: 0.75rem }
.passed { background: #15717f77 }

@media (width < 20rem) { /* Large font */
  .picker header { display: grid; grid-template-columns: 1fr auto; row-gap: 0.2rem }
  .tally { order: 1; text-align: start }
}
