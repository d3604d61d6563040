.carried {
  position: fixed;
  z-index: 5;
  width: clamp(4rem, 8vw, 5.5rem);
  translate: -50% -80%;
  filter: drop-shadow(0 8px 6px #0008);
  pointer-events: none;
}
