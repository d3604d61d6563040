.queue { grid-area: queue; display: grid; gap: 0.6rem; align-self: start; padding: 0.9rem }
.places { display: flex; flex-wrap: wrap; gap: 0.4rem }
.places:empty { display: none }

.place {
  position: relative;
  width: 5.2rem;
  padding: 0.15rem;
  border: 2px solid transparent;
  border-radius: var(--radius);
  background: #ffffff14;
  cursor: grab;
  transition: translate 0.15s, background 0.15s;
}

.place:hover { background: #ffffff26 }
.place[aria-pressed="true"] { border-color: var(--gold); background: #ffd16630; translate: 0 -3px }
.place :global(.portrait) { display: block; width: 100%; height: auto }
.aboard { border: 2px dashed var(--line); background: none; cursor: pointer }
.aboard :global(.portrait) { opacity: 0.22 }
.aboard :global(svg:not(.portrait)) { position: absolute; right: 3px; top: 3px; color: var(--soft) }

.notice { min-height: 2.8em; font-size: 0.9rem; line-height: 1.4 }
.refusal { color: #ffb199; font-weight: 600 }
