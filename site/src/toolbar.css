.buttons { display: flex; flex-wrap: wrap; align-items: center; gap: 0.5rem }
.centered { justify-content: center }

button[aria-pressed="true"] { border-color: var(--brass); background: var(--brass); color: var(--ink) }

.tally { margin: 0 auto 0 0; color: var(--dim); white-space: nowrap }
.tally b { color: var(--cream); font: 700 1.35rem var(--font-heading) }

/* It keeps its width whatever it says, so that its neighbors stay put. */
.sound { width: 9.4rem }

@media (width < 62rem) {
  .buttons :global(svg) { display: none }
}

@media (width < 48rem) {
  .buttons { gap: 0.3rem }
  .buttons button { padding-inline: 0.65rem; font-size: 0.875rem }
  .tally { font-size: 0.8rem }
  .tally b { font-size: 1.05rem }
  .sound { width: auto }

  /* The words stay for screen readers. */
  .sound span { position: absolute; clip-path: inset(50%); width: 1px; overflow: hidden }
}
