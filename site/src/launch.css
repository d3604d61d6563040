.launch { grid-area: launch; display: grid; align-content: end }

.verdict { color: #ffb199; font-size: 0.9rem; font-weight: 600; line-height: 1.35; text-align: center }
.verdict:not(:empty) { margin-bottom: 0.6rem }
.verdict.passed { color: var(--green) }

.start {
  min-height: 3.2rem;
  border: 2px solid var(--gold);
  border-radius: 16px;
  background: var(--night);
  color: var(--gold);
  font: 700 1.25rem var(--font-heading);
}

.start:hover, .start.ready { background: var(--gold); color: var(--ink) }
.start.ready { box-shadow: 0 0 28px #ffd16699 }

/* It's inside the carousel, and carousel.css says where it hangs from. */
.ticket {
  position: absolute;
  top: calc(100% * var(--ticket-top) / var(--picture-height) + 3px);
  left: 50%;
  display: flex;
  align-items: center;
  gap: 1rem;
  padding: 0.4rem 1.2rem;
  background: var(--cream);
  color: var(--ink);
  width: max-content;
  translate: -50% 0;
  rotate: -1deg;
  /* These bite a notch out of each end. */
  mask:
    radial-gradient(circle 10px at 0 50%, #0000 97%, #000) left / 51% 100% no-repeat,
    radial-gradient(circle 10px at 100% 50%, #0000 97%, #000) right / 51% 100% no-repeat;
}

.ticket small { display: block; color: #9c3563; font-size: 0.65rem; font-weight: 700; letter-spacing: 0.1em; text-transform: uppercase }
.ticket small :global(.award) { color: inherit }
.ticket strong { font: 700 clamp(1.1rem, min(1.8vw, 3dvh), 1.6rem) / 1.1 var(--font-heading) }
.ticket button { border: 0; background: #15717f; color: white; font-weight: 700 }
.ticket button:focus-visible { outline-color: var(--ink) }

@media (width < 62rem) { /* Narrow */
  .ticket { gap: 0.6rem; padding: 0.2rem 1rem }
  .ticket small { letter-spacing: 0.04em }
  .ticket p { line-height: 1.1 }
  .ticket strong { font-size: 1.1rem }
  .ticket button { min-height: 2rem; padding-block: 0 }
}

/* The verdict has the whole width, and Start shares its row with the tools. */
@media (width < 36rem) { /* Phone */
  .launch { grid-template-columns: subgrid }
  .verdict { grid-column: 1 / -1; font-size: 0.8rem; line-height: 1.2 }
  .verdict:not(:empty) { margin-bottom: 0.25rem }
  .start { min-height: 2.75rem; padding: 0 0.3rem; border-radius: var(--radius); font-size: 1rem; line-height: 1.1; white-space: normal }
}

@media (width < 24rem) { /* Small phone */
  .start { line-height: 1 }
  .start :global(svg) { display: none }
}

@media (width < 20rem) { /* Large font */
  .ticket { flex-direction: column; gap: 0.2rem; text-align: center }
}

@media (prefers-reduced-motion: no-preference) {
  .ticket { animation: arrive 0.5s cubic-bezier(0.3, 1.5, 0.5, 1) }
}

@keyframes arrive { from { opacity: 0; scale: 0.5 } }
