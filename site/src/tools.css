/* The popover and its button are the menus widget's, so the rules that reach them are :global. */
.tools { grid-area: tools; display: grid; grid-template-columns: repeat(4, max-content); gap: 0.4rem; align-self: end }
.bookmark-buttons { grid-column: 1 / -1; display: flex; gap: 0.4rem }
.bookmark-opener { display: none }
:global(.bookmark-popover > *) { width: max-content; min-width: 0; padding: 0.4rem; border-color: var(--line); background: #111944 }

/* It has room for "Show me", so that no button moves between two presses. */
.hint { min-width: 6.6rem }

@media (width < 62rem) { /* Narrow */
  .tools { display: flex; align-self: center }
}

@media (width < 36rem) { /* Phone */
  .tools { grid-area: launch / 2 / auto / 3; align-self: end; gap: 0.25rem }
  .tools :global(button) { min-height: 2.75rem; padding-inline: 0.5rem }
  .tools .hint { width: 3.6rem; min-width: 0; padding-block: 0; line-height: 1; white-space: normal }
  .tools button:not(.icon) :global(svg), .tools > .bookmark-buttons { display: none }
  .bookmark-opener { display: inline-flex }
}

@media (width < 24rem) { /* Small phone */
  .tools :global(button) { padding-inline: 0.25rem }
  .tools :global(button.icon) { width: 2rem; min-width: 0 }
}

@media (width < 384px) { /* Small words */
  .tools :global(button) { font-size: 0.875rem }
}

@media (width < 20rem) { /* Large font */
  .tools { grid-area: tools; flex-wrap: wrap }
  .tools :global(button) { flex-grow: 1 }
}

@media (width < 15rem) { /* Largest font */
  .tools :global(button.icon) { flex-basis: 30% }
}
