/* Each drawing sets --numeral-size. */
.dial { fill: var(--soft); opacity: 0.55; font: var(--numeral-size) var(--font-heading); text-anchor: middle }

@media (forced-colors: active) {
  .dial { opacity: 1 }
}
