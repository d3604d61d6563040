.carousel {
  position: relative;
  width: min(100%, max(100dvh, 36rem) * 720 / 880);
  margin-inline: auto;
  user-select: none;
  -webkit-user-select: none;
}

#picture { --brass: #d9a441; display: block; width: 100%; overflow: visible }

.turn {
  position: absolute;
  right: 0.6%;
  display: grid;
  place-items: center;
  /* It grows with the font only as far as it's clear of the mount beside it. */
  width: clamp(7.2%, 2.1rem, 11%);
  min-height: 0;
  aspect-ratio: 1;
  padding: 0;
  border: 2px solid var(--deck);
  border-radius: 50%;
  background: var(--night);
  color: var(--deck);
  translate: 0 -42%;
  touch-action: manipulation;
}

.turn.clockwise { right: auto; left: 0.6% }
.turn:hover { background: var(--floor); color: white }
.turn :global(svg) { width: min(1.35rem, 7vw); height: auto }

.brake { fill: transparent; cursor: pointer }
.spinning .turn { opacity: 0.25 }
.spinning :global(.numeral) { display: none }
.lit :global(.bulb) { fill: white; stroke: #ffe08a66; stroke-width: 9; paint-order: stroke; opacity: 1 }

@media (width < 62rem) { /* Narrow */
  .carousel {
    --width: min(100%, max(60dvh, 29rem) * 720 / 880);
    width: var(--width);
    /* The ticket needs this much below the bottom deck, however small the jetty is there. */
    margin-bottom: max(0px, var(--ticket-room, 2.8rem) - var(--width) * 92 / 720);
  }
}

/* The roof is flattened, and the sky that it leaves goes behind the queue. */
@media (width < 36rem) { /* Phone */
  .carousel { margin-top: calc(var(--width) * -124 / 720) }
}

@media (width < 20rem) { /* Large font */
  .carousel { --ticket-room: 5.2rem }
}

/* The picture keeps its own night sky, and leaves the rest of the page to the theme. */
@media (forced-colors: active) {
  #picture { overflow: clip; border-radius: var(--radius); background: var(--night); forced-color-adjust: none }

  /* An arrow toward 12 or 6 o'clock lies along the pole, and has to stand out from it. */
  #picture { --brass: #63451c }
}

@media (forced-colors: active) and (width < 36rem) { /* Phone */
  #picture { clip-path: inset(calc(100% * 124 / 880) 0 0) }
}
