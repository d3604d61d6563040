/* What the whole page shares. A view's own styles are beside its file, and src/app.css lists the layouts. */
@import "stet/look";

@palette { color: #f2b84b; gray: cool }

:root {
  --night: #0c1533;
  --ink: #171433;
  --cream: #fbeed3;
  --soft: #b9c2e2;
  --gold: #ffd166;
  /* The green for success, whose channels are also used in tints of it. */
  --green-channels: 140 240 168;
  --green: rgb(var(--green-channels));
  --top: #ff8fae;
  --middle: #ffd166;
  --bottom: #6fe3c4;
  --line: #ffffff22;
  --chalk: white;
  --font-heading: "Iowan Old Style", "Palatino Linotype", Palatino, Georgia, "Liberation Serif", serif;
  --radius: 12px;
  color-scheme: dark;
}

body { background: var(--night) }
h1, h2, h3, p { margin: 0 }

/* Whatever belongs to a deck takes its color. */
.top { --deck: var(--top); --floor: #9c3563 }
.middle { --deck: var(--middle); --floor: #a5651e }
.bottom { --deck: var(--bottom); --floor: #17776f }

.bulb { fill: #fff3cf; opacity: 0.75 }

/* The seascape spills out of the stage, so everything else is lifted above it. */
:where(.fair > :not(.stage, dialog)) { z-index: 1 }

.eyebrow { font: 700 0.75rem var(--font-sans); letter-spacing: 0.12em; text-transform: uppercase; color: var(--soft) }

.plate { border: 1px solid var(--line); border-radius: 16px; background: #0d1438f2 }

button:where(:not(.plain, .ghost)) { border-color: var(--line); background: #1a2350; color: var(--cream) }
button:where(:not(.plain, .ghost, :disabled):hover) { background: #2a356e }

/* A tooltip may lie over a button, so presses go through it. */
.tooltip { pointer-events: none }

dialog { border: 1px solid var(--line); background: #111944; color: var(--cream) }
dialog[open] { display: grid; gap: 0.8rem }
dialog > * { margin: 0 }
dialog header { display: flex; align-items: center; gap: 0.8rem }
dialog h2 { margin-inline-end: auto; color: var(--gold); font: 700 1.6rem var(--font-heading) }

@media (width < 20rem) { /* Large font */
  dialog { padding-inline: 1rem }
  dialog header { flex-wrap: nowrap }
}

/* A high-contrast theme recolors the panels, but not what's drawn on them. */
@media (forced-colors: active) {
  .plate { --chalk: CanvasText; --line: CanvasText; --soft: CanvasText; --night: Canvas }
}

@media (forced-colors: active) and (prefers-color-scheme: light) {
  .plate :is(.top, .middle, .bottom) { --deck: var(--floor) }
}
