@import "stet/look";

@palette { color: #f2b84b; gray: cool }

:root {
  --night: #0c1533;
  --ink: #171433;
  --cream: #fbeed3;
  --soft: #b9c2e2;
  --gold: #ffd166;
  --top: #ff8fae;
  --middle: #ffd166;
  --bottom: #6fe3c4;
  --line: #ffffff22;
  --chalk: white;
  --font-heading: "Iowan Old Style", "Palatino Linotype", Palatino, Georgia, "Liberation Serif", serif;
  --radius: 12px;
  color-scheme: dark;
}

body { background: var(--night) }
h1, h2, h3, p { margin: 0 }

/* Whatever belongs to a deck takes its color. */
.top { --deck: var(--top); --floor: #9c3563 }
.middle { --deck: var(--middle); --floor: #a5651e }
.bottom { --deck: var(--bottom); --floor: #17776f }

.bulb { fill: #fff3cf; opacity: 0.75 }

.fair {
  display: grid;
  grid-template:
    "sign  stage gauges" auto
    "brief stage gauges" auto
    "queue stage gauges" 1fr
    "tools stage launch" auto
    / minmax(15rem, 19rem) minmax(0, 56rem) minmax(15rem, 19rem);
  justify-content: center;
  gap: 1rem 0.5rem;
  min-height: 100dvh;
  padding: 1.25rem 1.5rem;
  overflow: clip;
  background: var(--night);
  color: var(--cream);
}

/* The seascape spills out of the stage, so everything else is lifted above it. */
:where(.fair > :not(.stage, dialog)) { z-index: 1 }

.stage { grid-area: stage; align-self: center; margin-block: -1.25rem }

.sign { grid-area: sign; display: grid; gap: 0.7rem }
.goal { color: var(--soft); font: italic 1rem / 1.3 var(--font-heading) }
.sign nav { display: flex; gap: 0.4rem }
.sign h1 { font-size: 2.4rem; line-height: 1; color: var(--gold) }
.sign h1 small { display: block; font-size: 0.5em; font-style: italic; font-weight: 400; color: var(--cream) }

.brief { grid-area: brief; padding-top: 0.4rem }
.brief h2 { margin-block: 0.1rem 0.4rem; font: 700 1.6rem/1.15 var(--font-heading) }
.brief h2:focus { outline: none }
.tip { color: var(--soft); font-size: 0.95rem }
.eyebrow { font: 700 0.75rem var(--font-sans); letter-spacing: 0.12em; text-transform: uppercase; color: var(--soft) }

.plate { border: 1px solid var(--line); border-radius: 16px; background: #0d1438f2 }
.earned { color: var(--gold) }

button:where(:not(.plain, .ghost)) { border-color: var(--line); background: #1a2350; color: var(--cream) }
button:where(:not(.plain, .ghost, :disabled):hover) { background: #2a356e }

/* A tooltip may lie over a button, so presses go through it. */
.tooltip { pointer-events: none }

dialog { border: 1px solid var(--line); background: #111944; color: var(--cream) }
dialog[open] { display: grid; gap: 0.8rem }
dialog > * { margin: 0 }
dialog header { display: flex; align-items: center; gap: 0.8rem }
dialog h2 { margin-inline-end: auto; color: var(--gold); font: 700 1.6rem var(--font-heading) }

.tools { grid-area: tools; display: grid; grid-template-columns: repeat(4, max-content); gap: 0.4rem; align-self: end }
.bookmark-buttons { grid-column: 1 / -1; display: flex; gap: 0.4rem }
.bookmark-opener { display: none }
.bookmark-popover > * { width: max-content; min-width: 0; padding: 0.4rem; border-color: var(--line); background: #111944 }

/* It has room for "Show me", so that no button moves between two presses. */
.hint { min-width: 6.6rem }

/* A short window needs this room for a clue. */
@media (height < 45rem) {
  .goal { display: none }
}

/* A narrow window has one column, with the queue just above the carousel and the chains below it. */
@media (width < 62rem) {
  .fair {
    display: flex;
    flex-direction: column;
    justify-content: start;
    gap: 0.55rem;
    padding: 0.7rem max(0.6rem, 50% - 21rem) 1rem;
  }

  .sign { display: flex; align-items: center; justify-content: space-between }
  .sign h1 { font-size: 1.6rem }
  .goal, .sign .label { display: none }
  .brief { padding: 0 }
  .brief h2 { margin-block: 0 0.15rem; font-size: 1.2rem }
  .tip { font-size: 0.85rem; line-height: 1.35 }
  .stage { align-self: stretch; margin: -0.4rem -0.5rem }
  .tools { display: flex; align-self: center }
}

/* On a phone it all has to be in view at once. The chains take whatever height is left. */
@media (width < 36rem) {
  .fair {
    display: grid;
    grid-template:
      "sign   sign" auto
      "brief  brief" auto
      "queue  queue" auto
      "stage  stage" auto
      "gauges gauges" minmax(6.8rem, 1fr)
      "launch launch" auto
      / minmax(0, 1fr) auto;
    gap: 0.25rem 0.4rem;
    padding-block: 0.25rem 0.35rem;
  }

  .sign h1 { font-size: 1.25rem }
  .sign h1 small { font-size: 0.6em; letter-spacing: 0 }
  .brief { display: flex; flex-wrap: wrap; align-items: baseline; column-gap: 0.5rem }
  .brief h2 { margin: 0; font-size: 1.05rem }
  .tip { width: 100%; font-size: 0.8rem; line-height: 1.25 }
  .stage { margin-block: -0.25rem }
  .tools { grid-area: launch / 2 / auto / 3; align-self: end; gap: 0.25rem }
  .tools button { min-height: 2.75rem; padding-inline: 0.5rem }
  .tools .hint { width: 3.6rem; min-width: 0; padding-block: 0; line-height: 1; white-space: normal }
  .tools button:not(.icon) svg, .tools > .bookmark-buttons { display: none }
  .bookmark-opener { display: inline-flex }
}

/* The tools give up some width here, so that Start has room for its words. */
@media (width < 24rem) {
  .tools button { padding-inline: 0.25rem }
  .tools button.icon { width: 2rem; min-width: 0 }
}

/* Smaller words go by the width in pixels, or a larger font would shrink them. */
@media (width < 384px) {
  .tools button { font-size: 0.875rem }
}

@media (width < 352px) {
  .sign h1 { font-size: 1rem }
}

/* Only a large font makes a phone this narrow. What shared a row has its own, and the page scrolls. */
@media (width < 20rem) {
  .fair { grid-template: "sign" "brief" "queue" "stage" "gauges" 1fr "tools" "launch" / minmax(0, 1fr) }
  .sign { flex-wrap: wrap; gap: 0.25rem 0.7rem }
  .sign nav { flex: 1; gap: 0.25rem }
  .sign nav button { flex: 1 0 auto; min-width: 2rem; padding-inline: 0.25rem }
  .sign nav button.icon { width: auto }
  .tools { grid-area: tools; flex-wrap: wrap }
  .tools button { flex-grow: 1 }
  dialog { padding-inline: 1rem }
  dialog header { flex-wrap: nowrap }
}

@media (width < 15rem) {
  .tools button.icon { flex-basis: 30% }
}

/* A high-contrast theme recolors the panels, but not what's drawn on them. */
@media (forced-colors: active) {
  .plate { --chalk: CanvasText; --line: CanvasText; --soft: CanvasText; --night: Canvas }
}

@media (forced-colors: active) and (prefers-color-scheme: light) {
  .plate :is(.top, .middle, .bottom) { --deck: var(--floor) }
}
