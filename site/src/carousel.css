.carousel {
  /* These are in the picture's own units. The first two are `width` and `height` in layout.stet. */
  --picture-width: 720;
  --picture-height: 880;
  /* The ticket hangs from just below the bottom deck, which ends at 783. */
  --ticket-top: 788;
  --below-ticket-top: calc(var(--picture-height) - var(--ticket-top));
  /* On a phone, scenery.css flattens the roof, which brings its mast's tip down to 122 + 6 × 0.36. */
  --flat-roof-top: 124;

  position: relative;
  width: min(100%, max(100dvh, 36rem) * var(--picture-width) / var(--picture-height));
  margin-inline: auto;
  user-select: none;
  -webkit-user-select: none;
}

#picture { --brass: #d9a441; display: block; width: 100%; overflow: visible }

.turn {
  position: absolute;
  right: 0.6%;
  display: grid;
  place-items: center;
  /* It grows with the font only as far as it's clear of the mount beside it. */
  width: clamp(7.2%, 2.1rem, 11%);
  min-height: 0;
  aspect-ratio: 1;
  padding: 0;
  border: 2px solid var(--deck);
  border-radius: 50%;
  background: var(--night);
  color: var(--deck);
  translate: 0 -42%;
  touch-action: manipulation;
}

.turn.clockwise { right: auto; left: 0.6% }
.turn:hover { background: var(--floor); color: white }
.turn :global(svg) { width: min(1.35rem, 7vw); height: auto }

.brake { fill: transparent; cursor: pointer }
.spinning .turn { opacity: 0.25 }
.spinning :global(.numeral) { display: none }
.lit :global(.bulb) { fill: white; stroke: #ffe08a66; stroke-width: 9; paint-order: stroke; opacity: 1 }

@media (width < 62rem) { /* Narrow */
  .carousel {
    --width: min(100%, max(60dvh, 29rem) * var(--picture-width) / var(--picture-height));
    width: var(--width);
    /* The ticket needs this much below the bottom deck, however small the jetty is there. */
    margin-bottom: max(0px, var(--ticket-room, 2.8rem) - var(--width) * var(--below-ticket-top) / var(--picture-width));
  }
}

/* The sky above the flat roof goes behind the queue. */
@media (width < 36rem) { /* Phone */
  .carousel { margin-top: calc(-1 * var(--width) * var(--flat-roof-top) / var(--picture-width)) }
}

@media (width < 20rem) { /* Large font */
  .carousel { --ticket-room: 5.2rem }
}

/* The picture keeps its own night sky, and leaves the rest of the page to the theme. */
@media (forced-colors: active) {
  #picture { overflow: clip; border-radius: var(--radius); background: var(--night); forced-color-adjust: none }

  /* An arrow toward 12 or 6 o'clock lies along the pole, and has to stand out from it. */
  #picture { --brass: #63451c }
}

@media (forced-colors: active) and (width < 36rem) { /* Phone */
  #picture { clip-path: inset(calc(100% * var(--flat-roof-top) / var(--picture-height)) 0 0) }
}
