.help { width: min(38rem, 100% - 1.5rem); max-width: none }
ol { display: grid; gap: 0.9rem; padding: 0; list-style: none }
li { display: grid; grid-template-columns: min(4.5rem, 15vw) 1fr; gap: 0.9rem; align-items: center; margin: 0 }
li :global(svg) { width: 100%; height: auto }
.aside { color: var(--soft); font-size: 0.92rem }
