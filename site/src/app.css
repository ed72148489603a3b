.theater { display: grid; grid-template-rows: auto minmax(0, 1fr); height: 100dvh; min-height: 29rem }

header { display: flex; align-items: center; gap: 0.5rem; padding: 0.6rem 1.5rem; border-bottom: 1px solid var(--line) }
h1 { margin: 0 auto 0 0; color: var(--brass); font-size: 1.25rem; white-space: nowrap }

main { display: grid; grid-template: minmax(0, 1fr) / minmax(0, 1fr) clamp(19rem, 36vw, 42rem) }
.house, .desk { display: grid; grid-template: auto minmax(0, 1fr) auto / minmax(0, 1fr) }
.desk { border-left: 1px solid var(--line); background: var(--night) }

hgroup, .asked { margin: 0; padding: 1.25rem 1.5rem 0 }
h2 { font: 700 2.2rem / 1.15 var(--font-heading) }
hgroup p { max-width: 46rem; color: var(--dim); font-size: 1rem }

@property --beam { syntax: "<color>"; inherits: false; initial-value: #3a5873aa }

.spotlight {
  display: grid;
  grid-template-rows: minmax(0, 1fr) auto;
  padding-top: 0.5rem;
  background: radial-gradient(ellipse 60% 95% at 50% 100%, var(--beam), transparent);
  transition: --beam 1.2s;
}

.spotlight.lit { --beam: #d9963cb0 }

/* The caption is written along the floor. */
.caption {
  margin: 0;
  padding: 0.45rem;
  border-top: 3px solid #5a4128;
  background: linear-gradient(#2d2015, #1d1610);
  color: #cdbb9c;
  text-align: center;
}

.caption b { color: var(--brass) }

.moves { padding: 0.25rem 1.5rem 1rem }
.playback { padding: 0 1rem 1rem }
.legend { max-width: 24rem; margin: 0 auto 0.75rem; color: var(--dim); text-align: center; text-wrap: balance }

/* The dial is as large a square as will fit. */
.clock { display: grid; place-content: center; padding: 1rem; container-type: size }
.clock > :global(*) { width: min(100cqw, 100cqh) }

@media (width < 48rem) or (height < 36rem) {
  header { gap: 0; padding: 0.25rem 0.75rem }
  h1 { font-size: 1.1rem }
  hgroup, .asked { padding: 0.4rem 0.75rem 0 }
  h2 { font-size: 1.4rem }
  hgroup p { font-size: 0.875rem; line-height: 1.3 }
  .spotlight { padding-top: 0 }
  .caption { padding: 0.15rem; font-size: 0.8rem }
  .clock { padding: 0.3rem }
  .legend { font-size: 0.8rem }
  .moves, .playback { padding: 0 0.75rem 0.5rem }
}

@media (height < 36rem) and (orientation: landscape) {
  .legend { display: none }
}

/* On a narrow screen the stage is above the dial, and the moves stay in reach at the bottom. */
@media (width < 40rem) or ((orientation: portrait) and (width < 62rem)) {
  .theater { height: auto; min-height: 100dvh; grid-template-columns: minmax(0, 1fr) }
  main { display: flex; flex-direction: column }
  .house, .desk { display: contents }

  .spotlight { order: 1; height: max(14rem, min(30svh, 58vw)) }
  .clock { order: 2; height: clamp(17rem, 35svh, 30rem); background: var(--night) }
  .playback { order: 3; flex: 1; background: var(--night) }

  .moves {
    order: 4;
    position: sticky;
    bottom: 0;
    z-index: 1;
    border-top: 1px solid var(--line);
    background: var(--ink);
  }
}
