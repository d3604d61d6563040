.queue { grid-area: queue; display: grid; gap: 0.6rem; align-self: start; padding: 0.9rem }
.places { display: grid; grid-template-columns: repeat(auto-fit, minmax(3.6rem, 1fr)); gap: 0.4rem }
.places:empty { display: none }

.place {
  position: relative;
  max-width: 5.6rem;
  min-width: 0;
  padding: 0.15rem;
  border: 2px solid transparent;
  border-radius: var(--radius);
  background: #ffffff14;
  cursor: grab;
  touch-action: none;
  transition: translate 0.15s, background 0.15s;
}

.place:hover { background: #ffffff26 }
.place[aria-pressed="true"] { border-color: var(--gold); background: #ffd16630; translate: 0 -3px }
.place :global(.portrait) { display: block; width: 100%; height: auto }
.aboard { border: 2px dashed var(--line); background: none; cursor: pointer }
.aboard :global(.portrait) { opacity: 0.22 }
.aboard :global(svg:not(.portrait)) { position: absolute; right: 3px; top: 3px; color: var(--soft) }

.messages { min-height: 2.8em; font-size: 0.9rem; line-height: 1.4 }
.helped { margin-top: -0.3rem; color: var(--soft); font-size: 0.8rem }
.helped:empty { position: absolute }
.refusal { color: #ffb199; font-weight: 600 }

@media (width < 62rem) { /* Narrow */
  .queue { align-self: stretch; gap: 0.3rem; padding: 0.5rem 0.6rem }
  .places { grid-template-columns: repeat(auto-fit, minmax(2.2rem, 1fr)); gap: 0.2rem; justify-items: center }
  .place { width: 100%; max-width: 3.6rem; padding: 0 }
  .aboard :global(svg:not(.portrait)) { right: 1px; top: 1px; width: 0.7rem; height: 0.7rem }
  .messages { font-size: 0.8rem }

  /* This shares the heading's line, so that it takes no height from the chains. */
  .helped { grid-area: 1 / 2; margin: 0; font-size: 0.75rem; line-height: 1.1; text-align: end }
  .places, .messages { grid-column: 1 / 3 }
}

@media (width < 36rem) { /* Phone */
  .queue { gap: 0.15rem; padding-block: 0.3rem 0.15rem }
  .place { max-width: 2.8rem }
  .messages { min-height: 2.4em; line-height: 1.2 }
}
