.sign { grid-area: sign; display: grid; gap: 0.7rem }
.sign h1 { font-size: 2.4rem; line-height: 1; color: var(--gold) }
.sign h1 small { display: block; font-size: 0.5em; font-style: italic; font-weight: 400; color: var(--cream) }
.sign nav { display: flex; gap: 0.4rem }
.goal { color: var(--soft); font: italic 1rem / 1.3 var(--font-heading) }

.brief { grid-area: brief; padding-top: 0.4rem }
.brief h2 { margin-block: 0.1rem 0.4rem; font: 700 1.6rem/1.15 var(--font-heading) }
.brief h2:focus { outline: none }
.earned { color: var(--gold) }
.tip { color: var(--soft); font-size: 0.95rem }

@media (height < 45rem) { /* Short */
  /* A clue needs this room. */
  .goal { display: none }
}

@media (width < 62rem) { /* Narrow */
  .sign { display: flex; align-items: center; justify-content: space-between }
  .sign h1 { font-size: 1.6rem }
  .goal, .sign .label { display: none }
  .brief { padding: 0 }
  .brief h2 { margin-block: 0 0.15rem; font-size: 1.2rem }
  .tip { font-size: 0.85rem; line-height: 1.35 }
}

@media (width < 36rem) { /* Phone */
  .sign h1 { font-size: 1.25rem }
  .sign h1 small { font-size: 0.6em; letter-spacing: 0 }
  .brief { display: flex; flex-wrap: wrap; align-items: baseline; column-gap: 0.5rem }
  .brief h2 { margin: 0; font-size: 1.05rem }
  .tip { width: 100%; font-size: 0.8rem; line-height: 1.25 }
}

@media (width < 352px) { /* Small title */
  .sign h1 { font-size: 1rem }
}

@media (width < 20rem) { /* Large font */
  .sign { flex-wrap: wrap; gap: 0.25rem 0.7rem }
  .sign nav { flex: 1; gap: 0.25rem }
  .sign nav :global(button) { flex: 1 0 auto; min-width: 2rem; padding-inline: 0.25rem }
  .sign nav button.icon { width: auto }
}
