.buttons { display: flex; flex-wrap: wrap; align-items: center; gap: 0.5rem }
.centered { justify-content: center }

.tally { margin: 0 auto 0 0; color: var(--dim); white-space: nowrap }
.tally b { color: var(--cream); font: 700 1.35rem var(--font-heading) }

/* Quick taps mustn't zoom a phone, and the number keeps its width so that the buttons stay put. */
.tempo { display: flex; align-items: center; touch-action: manipulation }
.tempo p { display: grid; width: 3.25rem; margin: 0; text-align: center }
.tempo output { color: var(--cream); font: 700 1.2rem / 1 var(--font-heading) }
.tempo small { color: var(--dim); font-size: 0.7rem; line-height: 1.1 }

/* It keeps its width whatever it says, so that its neighbors stay put. */
.sound { width: 9.4rem }

@media (width < 62rem) {
  .buttons :global(svg) { display: none }
}

@media (width < 48rem) {
  .buttons { gap: 0.3rem }
  .buttons button { padding-inline: 0.65rem; font-size: 0.875rem }
  .tally { font-size: 0.8rem }
  .tally b { font-size: 1.05rem }
  .sound { width: auto }

  /* The words stay for screen readers. */
  .sound span { position: absolute; clip-path: inset(50%); width: 1px; overflow: hidden }
}

/* Signs take the place of the words, so that it fits beside the dial or a heading. */
@media (width < 62rem) or (height < 36rem) {
  .tempo button { flex: none; width: 1.75rem; min-width: 0; height: 2rem; min-height: 0; padding: 0 }
  .tempo button :global(svg) { display: block; margin: 0 }
  .tempo span { display: none }
  .tempo p { width: 2.25rem }
  .tempo output { font-size: 1.05rem }
}
